# A calibration curve from one vial of dye.
stock fluorescein: concentration 10 mM, error 0.5%, dead volume 5 uL, sold by 25 uL

pipette P20: range 2 uL to 20 uL, step 0.02 uL, error 0.5% + 0.1 uL
pipette P200: range 20 uL to 200 uL, step 0.2 uL, error 0.5% + 0.3 uL
pipette P1000: range 100 uL to 1000 uL, step 2 uL, error 0.5% + 2 uL

tube 1.5 mL: capacity 1.5 mL, dead volume 10 uL
tube 15 mL: capacity 15 mL, dead volume 100 uL

target A: concentration 100 uM, volume 900 uL, tolerance 4%
target B: concentration 5 uM, volume 900 uL, tolerance 5%
target C: concentration 250 nM, volume 900 uL, tolerance 6%
target D: concentration 10 nM, volume 900 uL, tolerance 6%
target blank: concentration 0 nM, volume 900 uL, tolerance 0%
