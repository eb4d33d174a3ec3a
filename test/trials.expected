E8 at 3 dB: Counts { points: 10000000, wrong_points: 34938, wrong_bits: 190903, ties: 66, first_wrong: some(426) }
With no shortcut: Counts { points: 10000000, wrong_points: 34938, wrong_bits: 190903, ties: 66, first_wrong: some(426) }
In two parts: Counts { points: 10000000, wrong_points: 34938, wrong_bits: 190903, ties: 66, first_wrong: some(426) }
Z1 at five deviations: Counts { points: 200000000, wrong_points: 102, wrong_bits: 179, ties: 2, first_wrong: some(408759) }
E7 to 100 wrong points: Counts { points: 21873, wrong_points: 100, wrong_bits: 460, ties: 0, first_wrong: some(266) }
E7 to 150000 wrong points: Counts { points: 34214297, wrong_points: 150000, wrong_bits: 722162, ties: 355, first_wrong: some(266) }
E8's last points: Counts { points: 1000000, wrong_points: 64160, wrong_bits: 378663, ties: 1481, first_wrong: some(281474975710698) }
The last points of 32 samples: Counts { points: 1000000, wrong_points: 353320, wrong_bits: 527889, ties: 153, first_wrong: some(281474975710656) }
