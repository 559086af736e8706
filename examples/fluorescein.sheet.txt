STOCK
fluorescein, 10 mM (±0.5%)
Order 25 µL. The steps draw at most 14.4308 µL, and 5 µL is dead volume.

TREE
stock
├─ intermediate 1: 9.624 µM to 10.37 µM
│  ├─ standard B
│  ├─ standard C
│  └─ standard D
└─ standard A

STEPS
Add the diluent first. Mix each tube well before going on.
1. Make intermediate 1 in a new tube (15 mL)
   Add 5 mL of diluent: P1000 set to 1000 µL, 5 times
   Add 5 µL of stock: P20 set to 5 µL
2. Make standard A in a new tube (1.5 mL)
   Add 908 µL of diluent: P1000 set to 908 µL
   Add 9.16 µL of stock: P20 set to 9.16 µL
3. Make standard B in a new tube (1.5 mL)
   Add 460 µL of diluent: P1000 set to 460 µL
   Add 460 µL of intermediate 1: P1000 set to 460 µL
4. Make standard C in a new tube (1.5 mL)
   Add 894 µL of diluent: P1000 set to 894 µL
   Add 22.92 µL of intermediate 1: P20 set to 11.46 µL, 2 times
5. Make standard D in a new tube (15 mL)
   Add 10.01 mL of diluent: P1000 set to 910 µL, 11 times
   Add 10.02 µL of intermediate 1: P20 set to 10.02 µL
6. Make standard blank in a new tube (1.5 mL)
   Add 918 µL of diluent: P1000 set to 918 µL

TARGETS
Target  Wanted      Nominal   Guaranteed range      Usable volume      Status
A       100 µM ±4%  99.87 µM  97.11 µM to 102.7 µM  at least 900.4 µL  met
B       5 µM ±5%    4.995 µM  4.767 µM to 5.231 µM  at least 901.4 µL  met
C       250 nM ±6%  249.7 nM  235.6 nM to 264.4 nM  at least 900.1 µL  met
D       10 nM ±6%   9.99 nM   9.412 nM to 10.6 nM   at least 9.847 mL  met
blank   0 nM ±0%    0 nM      0 nM to 0 nM          at least 901.4 µL  met
