const chart = """
  022=586 021=600 020=626 019=678 018=715 017=738 016=772 015=791
  014=807 013=837 012=861 011=875 010=903 09=920 08=942 07=976
  06=998 05=1031 04=1063 03=1086 02=1102 01=1119
  1=1137 2=1142 3=1152 4=1162 5=1186 6=1222 7=1239 8=1249 9=1260 10=1285
  """

test "each cone is reached at exactly its temperature, and is the hottest until the next is" {
  expect chart.words().count() == Cone.all.size
  var cooler: Str? = none
  for entry in chart.words() {
    (label, some(digits)) = entry.cut('=') else panic("each entry has two parts")
    degrees = Celsius.read(digits) else panic("it's a number")
    expect hottest_reached(degrees - 0.001)?.label.unquoted() == cooler
    expect hottest_reached(degrees)?.label.unquoted() == label
    expect Cone.from_label(label) == hottest_reached(degrees)
    cooler = label
  }

  expect hottest_reached(2000)?.label.unquoted() == "10"
}
