STOCK
fluorescein, 10 mM (±0.5%)
Order 25 µL. The steps draw at most 19.4558 µL, and 5 µL is dead volume.

TREE
stock
├─ intermediate 1: 9.723 µM to 10.27 µM
│  ├─ intermediate 2: 191.2 nM to 208.7 nM
│  │  └─ standard D
│  ├─ standard B
│  └─ standard C
└─ standard A

STEPS
Add the diluent first. Mix each tube well before going on.
1. Make intermediate 1 in a new tube (15 mL)
   Add 10 mL of diluent: P1000 set to 1000 µL, 10 times
   Add 10 µL of stock: P20 set to 10 µL
2. Make intermediate 2 in a new tube (1.5 mL)
   Add 980 µL of diluent: P1000 set to 980 µL
   Add 20 µL of intermediate 1: P20 set to 20 µL
3. Make standard A in a new tube (1.5 mL)
   Add 908 µL of diluent: P1000 set to 908 µL
   Add 9.16 µL of stock: P20 set to 9.16 µL
4. Make standard B in a new tube (1.5 mL)
   Add 460 µL of diluent: P1000 set to 460 µL
   Add 460 µL of intermediate 1: P1000 set to 460 µL
5. Make standard C in a new tube (1.5 mL)
   Add 896 µL of diluent: P1000 set to 896 µL
   Add 23 µL of intermediate 1: P200 set to 23 µL
6. Make standard D in a new tube (1.5 mL)
   Add 1.0572 mL of diluent: P200 set to 176.2 µL, 6 times
   Add 55.6 µL of intermediate 2: P200 set to 55.6 µL
7. Make standard blank in a new tube (1.5 mL)
   Add 918 µL of diluent: P1000 set to 918 µL

TARGETS
Target  Wanted      Nominal   Guaranteed range      Usable volume      Status
A       100 µM ±4%  99.87 µM  97.11 µM to 102.7 µM  at least 900.4 µL  met
B       5 µM ±5%    4.995 µM  4.816 µM to 5.18 µM   at least 901.4 µL  met
C       250 nM ±6%  250 nM    237.3 nM to 263.3 nM  at least 902.1 µL  met
D       10 nM ±6%   9.983 nM  9.4 nM to 10.6 nM     at least 1.095 mL  met
blank   0 nM ±0%    0 nM      0 nM to 0 nM          at least 901.4 µL  met
