; Otter Cave, from the resurgence.
*cave otter
A1 A2 20.00 310 +01
A2 A3 14.25 285 +03  ; A3 is the cairn
