// The pyrometric cones that potters fire to.
must not panic

import ./units { Celsius }

// These go from the coolest to the hottest. A leading 0 counts, so 06 is far cooler than 6.
pub table Cone | label: LogLine | degrees: Int {
  cone_022     | "022"          | 586
  cone_021     | "021"          | 600
  cone_020     | "020"          | 626
  cone_019     | "019"          | 678
  cone_018     | "018"          | 715
  cone_017     | "017"          | 738
  cone_016     | "016"          | 772
  cone_015     | "015"          | 791
  cone_014     | "014"          | 807
  cone_013     | "013"          | 837
  cone_012     | "012"          | 861
  cone_011     | "011"          | 875
  cone_010     | "010"          | 903
  cone_09      | "09"           | 920
  cone_08      | "08"           | 942
  cone_07      | "07"           | 976
  cone_06      | "06"           | 998
  cone_05      | "05"           | 1031
  cone_04      | "04"           | 1063
  cone_03      | "03"           | 1086
  cone_02      | "02"           | 1102
  cone_01      | "01"           | 1119
  cone_1       | "1"            | 1137
  cone_2       | "2"            | 1142
  cone_3       | "3"            | 1152
  cone_4       | "4"            | 1162
  cone_5       | "5"            | 1186
  cone_6       | "6"            | 1222
  cone_7       | "7"            | 1239
  cone_8       | "8"            | 1249
  cone_9       | "9"            | 1260
  cone_10      | "10"           | 1285
}

pub fn Cone.from_label(word: Str) -> Cone? {
  Cone.all.first_where(cone => cone.label.unquoted() == word)
}

pub fn Cone.is_reached(self, heatwork: Celsius) -> Bool { heatwork >= Celsius(@degrees) }

pub fn hottest_reached(heatwork: Celsius) -> Cone? {
  claim if result is some(hottest) { heatwork.units >= hottest.degrees * 1000 }
  claim every cone: Cone {
    if heatwork.units >= cone.degrees * 1000 {
      result is some(hottest) and hottest.degrees >= cone.degrees
    }
  }

  Cone.all.last_where(cone => cone.is_reached(heatwork))
}
