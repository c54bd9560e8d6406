Heights are in cm above the ground. * is a weak layer, and ? a doubtful match.

== North Bowl ==

    Layer          2026-12-04 09:30  2026-12-12 09:30  2026-12-21 09:30  2027-01-03 09:30
    (snow height)  45.5              74                82                82
 7                                                                       67-82 PP F
 6                                                     60-82 PP F        54-67 RG 1F
 5                                   39-74 PP F        37-60 DF 4F+      35-54 RG 1F+
*4  Dec 4 hoar     44-45.5 SH F      38-39 SH F        unlocated         34-35 SHxr 4F
 3                 20-44 DF 4F       19-38 RG 1F       19-37 RG 1F+      18-34 RG P
 2                 18-20 MFcr K      17-19 MFcr K      17-19 MFcr K      16-18 MFcr P+
*1                 0-18 FC 4F        0-17 FC 4F        0-17 DH 4F        unlocated

Layer 4: Dec 4 hoar
Pit               Height     Depth  Thickness  Grains  Hardness  Tests and notes
2026-12-04 09:30  44-45.5        0        1.5  SH      F         CTN (whole pit)
2026-12-12 09:30  38-39         35          1  SH      F         CT6 SC
2026-12-21 09:30  unlocated                                      expected near 38 cm
2027-01-03 09:30  34-35         47          1  SHxr    4F        CT17 SP, ECTP19

Weak layers that are unlocated in the latest pit, and may still be there:
    Layer  Last seen         As          Now
*1         2026-12-21 09:30  0-17 DH 4F  expected near 16 cm, below the recorded layers
