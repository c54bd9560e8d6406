Heights are in cm above the ground, and depths in cm below the surface.

Site        Latest pit        Days old  Snow height  No failure
North Bowl  2027-01-03 09:30         0           82
Ridge       2026-12-31 11:00         2           70  ECTX

== Dec 4 hoar ==
Site        Layer  Height     Depth  Change  Grains  Hardness  Tests and notes
North Bowl      4  34-35         47     +12  SHxr    4F        CT17 SP, ECTP19 on 2027-01-03 09:30
Ridge              not named

== Unnamed weak layers ==
Site        Layer  Height     Depth  Change  Grains  Hardness  Tests and notes
North Bowl      1  unlocated                 DH      4F        last seen 2026-12-21 09:30, expected near 16 cm, below the recorded layers
Ridge           2  39-40         30     new  SH      F         CT12 on 2026-12-31 11:00

== Failures in no recorded layer ==
Site   Height  Depth  Test
Ridge      12     58  CT24
