Heights are in cm above the ground, and depths in cm below the surface.

Site        Latest pit        Days old  Snow height  No failure
North Bowl  2026-12-21 09:30         0           82  ECTX

== Dec 4 hoar ==
Site        Layer  Height     Depth  Change  Grains  Hardness  Tests and notes
North Bowl      4  unlocated                 SH      F         last seen 2026-12-12 09:30, expected near 38 cm; CT6 SC on 2026-12-12 09:30

== Unnamed weak layers deeper than 60 cm ==
Site        Layers (depth)
North Bowl  1 (65)
