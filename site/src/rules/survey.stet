// How each target looks from each animal's place. scripts/survey.stet writes this file by measuring
// the scene, which is too much work for a constant. A test fails if the two no longer agree.
import ./angle { Bearing }
import ./animal { Animal }
import ./gaze { Elevation }
import ./sight { Extent, Sighting }
import ./target { Target }

fn seen(
  at: (Bearing, Elevation),
  reach: (Extent, Extent),
  size: Extent,
  contrasts: [Int; 4],
) -> Sighting {
  Sighting {
    bearing: at.0,
    elevation: at.1,
    half_width: reach.0,
    half_height: reach.1,
    size,
    contrasts,
  }
}

// It's none if the target is hidden from where the animal is.
pub table sighting(viewer: Animal, target: Target) -> Sighting? {
  :pigeon | :animal(:dog)     => seen((3831, -21883), (3724, 5728), 7788, [33, 33, 16, 15])
  :pigeon | :animal(:snail)   => seen((27443, -30111), (789, 800), 1141, [67, 54, 21, 4])
  :pigeon | :find(:windfalls) => seen((333734, -23936), (3245, 1858), 3268, [60, 36, 9, 17])
  :pigeon | :find(:ladybird)  => seen((37468, -100), (473, 319), 752, [68, 68, 32, 36])
  :pigeon | :find(:buzzard)   => seen((356000, 16942), (708, 318), 649, [45, 51, 33, 19])
  :pigeon | :find(:spider)    => seen((22829, -23276), (228, 227), 277, [3, 64, 2, 1])
  :pigeon | :find(:hedgehog)  => seen((31871, -15891), (1880, 1065), 2437, [5, 3, 14, 16])
  :pigeon | :find(:owl)       => seen((12112, 4402), (826, 1510), 2343, [5, 4, 17, 35])
  :pigeon | :find(:ball)      => seen((11768, -16797), (954, 914), 1791, [70, 70, 55, 10])
  :pigeon | :find(:eggs)      => seen((27791, -28907), (807, 498), 1070, [3, 3, 15, 35])
  :bee    | :animal(:dog)     => seen((308259, -5351), (12328, 23718), 29770, [38, 38, 27, 20])
  :bee    | :animal(:snail)   => seen((151959, -35050), (7244, 3147), 7076, [35, 38, 10, 8])
  :bee    | :find(:windfalls) => seen((279582, -8108), (4993, 1483), 3904, [43, 42, 8, 20])
  :bee    | :find(:buzzard)   => seen((354548, 19174), (747, 346), 682, [46, 53, 34, 20])
  :bee    | :find(:bullseye)  => seen((52103, -13850), (9870, 9239), 18195, [1, 85, 0, 0])
  :bee    | :find(:spider)    => seen((103569, -16878), (8346, 7584), 11711, [3, 64, 2, 1])
  :bee    | :find(:brimstone) => seen((12607, -5167), (12406, 3214), 10746, [0, 85, 0, 0])
  :bee    | :find(:hedgehog)  => seen((45021, -5080), (1593, 298), 388, [7, 7, 24, 38])
  :bee    | :find(:owl)       => seen((9028, 14971), (1183, 1927), 3079, [4, 4, 17, 38])
  :bee    | :find(:ball)      => seen((1304, -8338), (1739, 2042), 1288, [46, 46, 38, 8])
  :bee    | :find(:toad)      => seen((126410, -25835), (4394, 5398), 7866, [1, 1, 6, 25])
  :dog    | :animal(:pigeon)  => seen((187745, 15710), (2183, 2393), 3445, [57, 88, 43, 26])
  :dog    | :animal(:bee)     => seen((123169, -14077), (2066, 1526), 2480, [54, 54, 46, 18])
  :dog    | :animal(:snail)   => seen((132569, -23239), (2582, 1455), 2935, [35, 37, 6, 8])
  :dog    | :find(:windfalls) => seen((270926, -16657), (7169, 2623), 6113, [42, 41, 7, 20])
  :dog    | :find(:buzzard)   => seen((355319, 19121), (755, 364), 690, [47, 54, 35, 20])
  :dog    | :find(:bullseye)  => seen((113283, -15463), (979, 1532), 2181, [1, 85, 0, 0])
  :dog    | :find(:spider)    => seen((119363, -14673), (1213, 1087), 1630, [3, 64, 2, 2])
  :dog    | :find(:brimstone) => seen((109672, -16090), (560, 1239), 1087, [0, 86, 0, 0])
  :dog    | :find(:hedgehog)  => seen((60668, -10032), (2976, 1948), 4397, [5, 4, 15, 19])
  :dog    | :find(:owl)       => seen((14728, 13974), (1181, 2056), 3228, [5, 4, 17, 38])
  :dog    | :find(:ball)      => seen((20695, -14901), (2434, 2352), 4597, [67, 67, 52, 9])
  :dog    | :find(:toad)      => seen((123976, -19757), (2117, 2472), 4056, [1, 1, 6, 24])
  :snail  | :animal(:pigeon)  => seen((208858, 26579), (1817, 3212), 3623, [53, 71, 39, 29])
  :snail  | :animal(:bee)     => seen((322778, 34243), (3684, 2410), 3841, [89, 89, 87, 36])
  :snail  | :animal(:dog)     => seen((313365, 9907), (8315, 14705), 19441, [52, 52, 50, 32])
  :snail  | :find(:windfalls) => seen((285433, -1375), (4439, 888), 2154, [46, 44, 10, 22])
  :snail  | :find(:bullseye)  => seen((342076, 28803), (1528, 2127), 1215, [6, 79, 4, 3])
  :snail  | :find(:spider)    => seen((338609, 37248), (1422, 1410), 831, [60, 34, 30, 9])
  :snail  | :find(:brimstone) => seen((337941, 26098), (2819, 1333), 1627, [0, 85, 0, 0])
  :snail  | :find(:hedgehog)  => seen((35702, -292), (3735, 2107), 4434, [5, 3, 15, 22])
  :snail  | :find(:owl)       => seen((6807, 16414), (1134, 1792), 2815, [4, 4, 17, 38])
  :snail  | :find(:ball)      => seen((355171, -842), (1168, 1778), 1170, [64, 53, 40, 12])
  :snail  | :find(:toad)      => seen((97845, -5366), (13197, 12572), 22789, [1, 1, 6, 24])
  :snail  | :find(:gills)     => seen((161832, 30841), (25151, 10333), 27890, [52, 52, 45, 31])
  :snail  | :find(:eggs)      => seen((25362, -22794), (10054, 6631), 13508, [3, 3, 15, 35])
  _       | _                 => none
}
