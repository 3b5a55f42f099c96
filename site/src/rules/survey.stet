// How each target looks from each animal's place. scripts/survey.stet writes this file by measuring
// the scene, which is too much work for a constant. A test fails if the two no longer agree.
import ./animal { Animal }
import ./gaze { Elevation }
import ./sight { Extent, Sighting }
import ./target { Target }
import ./angle { Bearing }

fn seen(
  at: (Bearing, Elevation),
  reach: (Extent, Extent),
  size: Extent,
  contrasts: [Int; 4],
) -> Sighting {
  Sighting {
    bearing: at.0,
    elevation: at.1,
    half_width: reach.0,
    half_height: reach.1,
    size,
    contrasts,
  }
}

// It's none if the target is hidden from where the animal is.
pub table sighting(viewer: Animal, target: Target) -> Sighting? {
  :pigeon | :animal(:dog)     => seen((3831, -21883), (3724, 5728), 7788, [32, 33, 18, 19])
  :pigeon | :animal(:snail)   => seen((27443, -30111), (789, 800), 1141, [55, 15, 18, 5])
  :pigeon | :find(:windfalls) => seen((333734, -23936), (3245, 1858), 3268, [62, 37, 10, 22])
  :pigeon | :find(:ladybird)  => seen((37436, -75), (644, 435), 1019, [67, 69, 34, 48])
  :pigeon | :find(:buzzard)   => seen((356004, 16972), (577, 331), 592, [46, 48, 33, 16])
  :pigeon | :find(:spider)    => seen((22829, -23276), (228, 227), 277, [3, 78, 2, 1])
  :pigeon | :find(:hedgehog)  => seen((31774, -15891), (1783, 1065), 2380, [9, 6, 11, 9])
  :pigeon | :find(:owl)       => seen((12112, 4402), (826, 1510), 2343, [8, 9, 18, 39])
  :pigeon | :find(:ball)      => seen((11768, -16797), (954, 914), 1791, [71, 69, 59, 8])
  :pigeon | :find(:eggs)      => seen((27791, -28907), (807, 498), 1070, [6, 8, 17, 37])
  :bee    | :animal(:dog)     => seen((308259, -5351), (12328, 23718), 29770, [37, 40, 33, 31])
  :bee    | :animal(:snail)   => seen((151959, -35050), (7244, 3147), 7076, [32, 29, 17, 16])
  :bee    | :find(:windfalls) => seen((279582, -8108), (4993, 1483), 3904, [41, 43, 8, 28])
  :bee    | :find(:buzzard)   => seen((354552, 19207), (579, 360), 606, [47, 50, 34, 16])
  :bee    | :find(:bullseye)  => seen((52103, -13850), (9870, 9239), 18195, [1, 85, 0, 0])
  :bee    | :find(:spider)    => seen((103569, -16878), (8346, 7584), 11711, [3, 77, 2, 1])
  :bee    | :find(:brimstone) => seen((12607, -5167), (12406, 3214), 10746, [0, 83, 0, 0])
  :bee    | :find(:owl)       => seen((9028, 14971), (1183, 1927), 3079, [8, 9, 18, 40])
  :bee    | :find(:ball)      => seen((978, -8275), (2065, 2105), 1872, [77, 75, 66, 11])
  :bee    | :find(:toad)      => seen((126410, -25835), (4394, 5398), 7866, [3, 3, 7, 14])
  :dog    | :animal(:pigeon)  => seen((187745, 15710), (2183, 2393), 3445, [58, 88, 43, 23])
  :dog    | :animal(:bee)     => seen((123169, -14077), (2066, 1526), 2480, [53, 56, 54, 15])
  :dog    | :animal(:snail)   => seen((132569, -23239), (2582, 1455), 2935, [34, 30, 15, 16])
  :dog    | :find(:windfalls) => seen((270926, -16657), (7169, 2623), 6113, [43, 41, 7, 28])
  :dog    | :find(:buzzard)   => seen((355339, 19168), (600, 363), 619, [48, 51, 34, 16])
  :dog    | :find(:bullseye)  => seen((113283, -15463), (979, 1532), 2181, [1, 85, 0, 0])
  :dog    | :find(:spider)    => seen((119363, -14673), (1213, 1087), 1630, [3, 78, 2, 1])
  :dog    | :find(:brimstone) => seen((109672, -16090), (560, 1239), 1087, [0, 84, 0, 0])
  :dog    | :find(:hedgehog)  => seen((60668, -10120), (2976, 2037), 4328, [11, 8, 15, 16])
  :dog    | :find(:owl)       => seen((14728, 13974), (1181, 2056), 3228, [8, 9, 18, 40])
  :dog    | :find(:ball)      => seen((20695, -14901), (2434, 2352), 4597, [68, 65, 55, 7])
  :dog    | :find(:toad)      => seen((123976, -19757), (2117, 2472), 4056, [3, 4, 7, 14])
  :snail  | :animal(:pigeon)  => seen((208858, 26579), (1817, 3212), 3623, [54, 73, 40, 25])
  :snail  | :animal(:bee)     => seen((322778, 34243), (3684, 2410), 3841, [88, 90, 90, 34])
  :snail  | :animal(:dog)     => seen((313365, 9907), (8315, 14705), 19441, [51, 53, 58, 41])
  :snail  | :find(:windfalls) => seen((285433, -1375), (4439, 888), 2154, [44, 45, 10, 30])
  :snail  | :find(:bullseye)  => seen((342076, 28803), (1528, 2127), 1291, [5, 80, 3, 2])
  :snail  | :find(:spider)    => seen((338609, 37248), (1422, 1410), 831, [62, 32, 29, 6])
  :snail  | :find(:brimstone) => seen((337941, 26098), (2819, 1333), 1627, [0, 83, 0, 0])
  :snail  | :find(:hedgehog)  => seen((35894, -388), (3544, 2203), 2916, [11, 10, 19, 23])
  :snail  | :find(:ball)      => seen((356617, -842), (500, 556), 832, [65, 55, 52, 8])
  :snail  | :find(:toad)      => seen((97845, -5366), (13197, 12572), 22789, [3, 4, 7, 15])
  :snail  | :find(:gills)     => seen((161832, 30841), (25151, 10333), 27890, [52, 55, 56, 45])
  :snail  | :find(:eggs)      => seen((25362, -22794), (10054, 6631), 13508, [6, 7, 14, 25])
  _       | _                 => none
}
