// The seed of each wild night's land, its head start, and the forks at which to turn the herd.
// survey/main.stet printed this. Players' best counts are for these lands, so keep them.
import ./band { WildNumber }

pub table site(number: WildNumber) -> (u64, Size, [(Int, Int)]) {
  6  => (6000275, 34, [(2, 12)])
  7  => (7000053, 43, [(12, 12)])
  8  => (8000032, 43, [(7, 2)])
  9  => (9000086, 43, [(32, 7), (27, 7), (17, 12)])
  10 => (10000162, 32, [(7, 2)])
  11 => (11000484, 38, [(7, 2)])
  12 => (12000413, 33, [(32, 12), (27, 12)])
  13 => (13000569, 38, [(7, 17)])
  14 => (14000100, 36, [(7, 17), (27, 17), (32, 7)])
  15 => (15000055, 40, [(12, 2)])
  16 => (16000153, 40, [(22, 2)])
  17 => (17000067, 34, [(2, 7)])
  18 => (18000114, 39, [(2, 12)])
  19 => (19000326, 38, [(2, 12)])
  20 => (20000070, 43, [(17, 2)])
  21 => (21000049, 40, [(12, 7), (22, 2)])
  22 => (22000028, 40, [(32, 7)])
  23 => (23000308, 44, [(7, 17), (22, 7)])
  24 => (24000105, 40, [(7, 2)])
  25 => (25000308, 34, [(32, 12)])
  26 => (26000240, 36, [(32, 7)])
  27 => (27000261, 40, [(7, 2)])
  28 => (28000115, 44, [(32, 2), (7, 12)])
  29 => (29000391, 43, [(22, 2), (17, 2)])
  30 => (30000142, 41, [(32, 12)])
  31 => (31000158, 36, [(37, 7), (22, 7)])
  32 => (32000033, 36, [(32, 7)])
  33 => (33000486, 33, [(32, 12)])
  34 => (34000183, 26, [(7, 2), (27, 7)])
  35 => (35000049, 40, [(7, 2), (12, 7)])
  36 => (36000170, 40, [(2, 7), (17, 2)])
  37 => (37000015, 44, [(32, 17)])
  38 => (38000002, 34, [(32, 12), (22, 12)])
  39 => (39000129, 42, [(32, 2)])
  40 => (40000093, 37, [(7, 7), (17, 2)])
  41 => (41000163, 41, [(7, 17)])
  42 => (42000002, 35, [(2, 7)])
  43 => (43000201, 38, [(32, 12)])
  44 => (44000047, 42, [(37, 7)])
  45 => (45000148, 36, [(32, 12), (27, 2)])
  46 => (46000472, 42, [(2, 7)])
  47 => (47000075, 40, [(32, 12), (27, 7)])
  48 => (48000096, 43, [(37, 12)])
  49 => (49000003, 35, [(32, 17), (27, 2)])
  50 => (50000430, 36, [(37, 7)])
  51 => (51000571, 42, [(7, 12), (17, 12)])
  52 => (52000069, 36, [(12, 12)])
  53 => (53000006, 36, [(2, 12)])
  54 => (54000236, 41, [(7, 12), (7, 17)])
  55 => (55000176, 36, [(2, 12), (7, 7)])
  56 => (56000202, 44, [(32, 12)])
  57 => (57000119, 36, [(32, 12), (27, 12)])
  58 => (58000009, 38, [(7, 2)])
  59 => (59000006, 39, [(32, 7)])
  60 => (60001816, 32, [(37, 12)])
  61 => (61002026, 28, [(32, 17)])
  62 => (62000611, 34, [(12, 2)])
  63 => (63002236, 31, [(32, 7)])
  64 => (64002443, 40, [(12, 12)])
  65 => (65001503, 36, [(7, 2)])
  66 => (66000222, 32, [(32, 12)])
  67 => (67002570, 41, [(2, 12), (22, 2)])
  68 => (68000715, 28, [(37, 12)])
  69 => (69003945, 32, [(7, 7)])
  70 => (70004983, 38, [(32, 7), (22, 17)])
  71 => (71000661, 30, [(32, 2)])
  72 => (72000160, 31, [(7, 7)])
  73 => (73001165, 37, [(12, 17)])
  74 => (74001107, 44, [(7, 12)])
  75 => (75004469, 34, [(32, 2), (17, 7)])
  76 => (76001662, 34, [(32, 2)])
  77 => (77001466, 44, [(27, 17), (7, 2)])
  78 => (78002985, 42, [(7, 12), (17, 12), (27, 2)])
  79 => (79000089, 34, [(12, 17)])
  80 => (80000375, 29, [(7, 7)])
  81 => (81000656, 38, [(32, 2)])
  82 => (82000571, 35, [(32, 7)])
  83 => (83000487, 42, [(27, 7)])
  84 => (84002290, 35, [(7, 17), (17, 17)])
  85 => (85001160, 36, [(32, 12)])
  86 => (86000966, 38, [(32, 17)])
  87 => (87000049, 34, [(37, 12), (22, 2)])
  88 => (88000552, 38, [(27, 17), (17, 7)])
  89 => (89004353, 42, [(27, 12)])
  90 => (90002913, 30, [(32, 17)])
  91 => (91000897, 44, [(7, 12), (12, 2)])
  92 => (92001906, 34, [(7, 2)])
  93 => (93001196, 42, [(32, 7)])
  94 => (94000465, 40, [(7, 7)])
  95 => (95002960, 34, [(7, 17)])
  96 => (96000331, 40, [(7, 12)])
  97 => (97001459, 38, [(7, 2)])
  98 => (98002251, 41, [(32, 12)])
  99 => (99000887, 40, [(37, 12), (17, 17)])
}
