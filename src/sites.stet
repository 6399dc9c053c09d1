// Each wild night's site. survey/main.stet printed this. Players' best counts are for these lands,
// so keep them.
import ./band { Site, WildNumber }
import ./grid { Cell }

pub table site(number: WildNumber) -> Site {
  6  => Site { seed: 6000275, pursuit: 34, good_forks: [Cell { x: 2, y: 12 }] }
  7  => Site { seed: 7000053, pursuit: 43, good_forks: [Cell { x: 12, y: 12 }] }
  8  => Site { seed: 8000032, pursuit: 43, good_forks: [Cell { x: 7, y: 2 }] }
  9  => Site { seed: 9000086, pursuit: 43, good_forks: [Cell { x: 32, y: 7 }, Cell { x: 27, y: 7 }, Cell { x: 17, y: 12 }] }
  10 => Site { seed: 10000162, pursuit: 32, good_forks: [Cell { x: 7, y: 2 }] }
  11 => Site { seed: 11000484, pursuit: 38, good_forks: [Cell { x: 7, y: 2 }] }
  12 => Site { seed: 12000413, pursuit: 33, good_forks: [Cell { x: 32, y: 12 }, Cell { x: 27, y: 12 }] }
  13 => Site { seed: 13000569, pursuit: 38, good_forks: [Cell { x: 7, y: 17 }] }
  14 => Site { seed: 14000100, pursuit: 36, good_forks: [Cell { x: 7, y: 17 }, Cell { x: 27, y: 17 }, Cell { x: 32, y: 7 }] }
  15 => Site { seed: 15000055, pursuit: 40, good_forks: [Cell { x: 12, y: 2 }] }
  16 => Site { seed: 16000153, pursuit: 40, good_forks: [Cell { x: 22, y: 2 }] }
  17 => Site { seed: 17000067, pursuit: 34, good_forks: [Cell { x: 2, y: 7 }] }
  18 => Site { seed: 18000114, pursuit: 39, good_forks: [Cell { x: 2, y: 12 }] }
  19 => Site { seed: 19000326, pursuit: 38, good_forks: [Cell { x: 2, y: 12 }] }
  20 => Site { seed: 20000070, pursuit: 43, good_forks: [Cell { x: 17, y: 2 }] }
  21 => Site { seed: 21000049, pursuit: 40, good_forks: [Cell { x: 12, y: 7 }, Cell { x: 22, y: 2 }] }
  22 => Site { seed: 22000028, pursuit: 40, good_forks: [Cell { x: 32, y: 7 }] }
  23 => Site { seed: 23000308, pursuit: 44, good_forks: [Cell { x: 7, y: 17 }, Cell { x: 22, y: 7 }] }
  24 => Site { seed: 24000105, pursuit: 40, good_forks: [Cell { x: 7, y: 2 }] }
  25 => Site { seed: 25000308, pursuit: 34, good_forks: [Cell { x: 32, y: 12 }] }
  26 => Site { seed: 26000240, pursuit: 36, good_forks: [Cell { x: 32, y: 7 }] }
  27 => Site { seed: 27000261, pursuit: 40, good_forks: [Cell { x: 7, y: 2 }] }
  28 => Site { seed: 28000115, pursuit: 44, good_forks: [Cell { x: 32, y: 2 }, Cell { x: 7, y: 12 }] }
  29 => Site { seed: 29000391, pursuit: 43, good_forks: [Cell { x: 22, y: 2 }, Cell { x: 17, y: 2 }] }
  30 => Site { seed: 30000142, pursuit: 41, good_forks: [Cell { x: 32, y: 12 }] }
  31 => Site { seed: 31000158, pursuit: 36, good_forks: [Cell { x: 37, y: 7 }, Cell { x: 22, y: 7 }] }
  32 => Site { seed: 32000033, pursuit: 36, good_forks: [Cell { x: 32, y: 7 }] }
  33 => Site { seed: 33000486, pursuit: 33, good_forks: [Cell { x: 32, y: 12 }] }
  34 => Site { seed: 34000183, pursuit: 26, good_forks: [Cell { x: 7, y: 2 }, Cell { x: 27, y: 7 }] }
  35 => Site { seed: 35000049, pursuit: 40, good_forks: [Cell { x: 7, y: 2 }, Cell { x: 12, y: 7 }] }
  36 => Site { seed: 36000170, pursuit: 40, good_forks: [Cell { x: 2, y: 7 }, Cell { x: 17, y: 2 }] }
  37 => Site { seed: 37000015, pursuit: 44, good_forks: [Cell { x: 32, y: 17 }] }
  38 => Site { seed: 38000002, pursuit: 34, good_forks: [Cell { x: 32, y: 12 }, Cell { x: 22, y: 12 }] }
  39 => Site { seed: 39000129, pursuit: 42, good_forks: [Cell { x: 32, y: 2 }] }
  40 => Site { seed: 40000093, pursuit: 37, good_forks: [Cell { x: 7, y: 7 }, Cell { x: 17, y: 2 }] }
  41 => Site { seed: 41000163, pursuit: 41, good_forks: [Cell { x: 7, y: 17 }] }
  42 => Site { seed: 42000002, pursuit: 35, good_forks: [Cell { x: 2, y: 7 }] }
  43 => Site { seed: 43000201, pursuit: 38, good_forks: [Cell { x: 32, y: 12 }] }
  44 => Site { seed: 44000047, pursuit: 42, good_forks: [Cell { x: 37, y: 7 }] }
  45 => Site { seed: 45000148, pursuit: 36, good_forks: [Cell { x: 32, y: 12 }, Cell { x: 27, y: 2 }] }
  46 => Site { seed: 46000472, pursuit: 42, good_forks: [Cell { x: 2, y: 7 }] }
  47 => Site { seed: 47000075, pursuit: 40, good_forks: [Cell { x: 32, y: 12 }, Cell { x: 27, y: 7 }] }
  48 => Site { seed: 48000096, pursuit: 43, good_forks: [Cell { x: 37, y: 12 }] }
  49 => Site { seed: 49000003, pursuit: 35, good_forks: [Cell { x: 32, y: 17 }, Cell { x: 27, y: 2 }] }
  50 => Site { seed: 50000430, pursuit: 36, good_forks: [Cell { x: 37, y: 7 }] }
  51 => Site { seed: 51000571, pursuit: 42, good_forks: [Cell { x: 7, y: 12 }, Cell { x: 17, y: 12 }] }
  52 => Site { seed: 52000069, pursuit: 36, good_forks: [Cell { x: 12, y: 12 }] }
  53 => Site { seed: 53000006, pursuit: 36, good_forks: [Cell { x: 2, y: 12 }] }
  54 => Site { seed: 54000236, pursuit: 41, good_forks: [Cell { x: 7, y: 12 }, Cell { x: 7, y: 17 }] }
  55 => Site { seed: 55000176, pursuit: 36, good_forks: [Cell { x: 2, y: 12 }, Cell { x: 7, y: 7 }] }
  56 => Site { seed: 56000202, pursuit: 44, good_forks: [Cell { x: 32, y: 12 }] }
  57 => Site { seed: 57000119, pursuit: 36, good_forks: [Cell { x: 32, y: 12 }, Cell { x: 27, y: 12 }] }
  58 => Site { seed: 58000009, pursuit: 38, good_forks: [Cell { x: 7, y: 2 }] }
  59 => Site { seed: 59000006, pursuit: 39, good_forks: [Cell { x: 32, y: 7 }] }
  60 => Site { seed: 60001816, pursuit: 32, good_forks: [Cell { x: 37, y: 12 }] }
  61 => Site { seed: 61002026, pursuit: 28, good_forks: [Cell { x: 32, y: 17 }] }
  62 => Site { seed: 62000611, pursuit: 34, good_forks: [Cell { x: 12, y: 2 }] }
  63 => Site { seed: 63002236, pursuit: 31, good_forks: [Cell { x: 32, y: 7 }] }
  64 => Site { seed: 64002443, pursuit: 40, good_forks: [Cell { x: 12, y: 12 }] }
  65 => Site { seed: 65001503, pursuit: 36, good_forks: [Cell { x: 7, y: 2 }] }
  66 => Site { seed: 66000222, pursuit: 32, good_forks: [Cell { x: 32, y: 12 }] }
  67 => Site { seed: 67002570, pursuit: 41, good_forks: [Cell { x: 2, y: 12 }, Cell { x: 22, y: 2 }] }
  68 => Site { seed: 68000715, pursuit: 28, good_forks: [Cell { x: 37, y: 12 }] }
  69 => Site { seed: 69003945, pursuit: 32, good_forks: [Cell { x: 7, y: 7 }] }
  70 => Site { seed: 70004983, pursuit: 38, good_forks: [Cell { x: 32, y: 7 }, Cell { x: 22, y: 17 }] }
  71 => Site { seed: 71000661, pursuit: 30, good_forks: [Cell { x: 32, y: 2 }] }
  72 => Site { seed: 72000160, pursuit: 31, good_forks: [Cell { x: 7, y: 7 }] }
  73 => Site { seed: 73001165, pursuit: 37, good_forks: [Cell { x: 12, y: 17 }] }
  74 => Site { seed: 74001107, pursuit: 44, good_forks: [Cell { x: 7, y: 12 }] }
  75 => Site { seed: 75004469, pursuit: 34, good_forks: [Cell { x: 32, y: 2 }, Cell { x: 17, y: 7 }] }
  76 => Site { seed: 76001662, pursuit: 34, good_forks: [Cell { x: 32, y: 2 }] }
  77 => Site { seed: 77001466, pursuit: 44, good_forks: [Cell { x: 27, y: 17 }, Cell { x: 7, y: 2 }] }
  78 => Site { seed: 78002985, pursuit: 42, good_forks: [Cell { x: 7, y: 12 }, Cell { x: 17, y: 12 }, Cell { x: 27, y: 2 }] }
  79 => Site { seed: 79000089, pursuit: 34, good_forks: [Cell { x: 12, y: 17 }] }
  80 => Site { seed: 80000375, pursuit: 29, good_forks: [Cell { x: 7, y: 7 }] }
  81 => Site { seed: 81000656, pursuit: 38, good_forks: [Cell { x: 32, y: 2 }] }
  82 => Site { seed: 82000571, pursuit: 35, good_forks: [Cell { x: 32, y: 7 }] }
  83 => Site { seed: 83000487, pursuit: 42, good_forks: [Cell { x: 27, y: 7 }] }
  84 => Site { seed: 84002290, pursuit: 35, good_forks: [Cell { x: 7, y: 17 }, Cell { x: 17, y: 17 }] }
  85 => Site { seed: 85001160, pursuit: 36, good_forks: [Cell { x: 32, y: 12 }] }
  86 => Site { seed: 86000966, pursuit: 38, good_forks: [Cell { x: 32, y: 17 }] }
  87 => Site { seed: 87000049, pursuit: 34, good_forks: [Cell { x: 37, y: 12 }, Cell { x: 22, y: 2 }] }
  88 => Site { seed: 88000552, pursuit: 38, good_forks: [Cell { x: 27, y: 17 }, Cell { x: 17, y: 7 }] }
  89 => Site { seed: 89004353, pursuit: 42, good_forks: [Cell { x: 27, y: 12 }] }
  90 => Site { seed: 90002913, pursuit: 30, good_forks: [Cell { x: 32, y: 17 }] }
  91 => Site { seed: 91000897, pursuit: 44, good_forks: [Cell { x: 7, y: 12 }, Cell { x: 12, y: 2 }] }
  92 => Site { seed: 92001906, pursuit: 34, good_forks: [Cell { x: 7, y: 2 }] }
  93 => Site { seed: 93001196, pursuit: 42, good_forks: [Cell { x: 32, y: 7 }] }
  94 => Site { seed: 94000465, pursuit: 40, good_forks: [Cell { x: 7, y: 7 }] }
  95 => Site { seed: 95002960, pursuit: 34, good_forks: [Cell { x: 7, y: 17 }] }
  96 => Site { seed: 96000331, pursuit: 40, good_forks: [Cell { x: 7, y: 12 }] }
  97 => Site { seed: 97001459, pursuit: 38, good_forks: [Cell { x: 7, y: 2 }] }
  98 => Site { seed: 98002251, pursuit: 41, good_forks: [Cell { x: 32, y: 12 }] }
  99 => Site { seed: 99000887, pursuit: 40, good_forks: [Cell { x: 37, y: 12 }, Cell { x: 17, y: 17 }] }
}
