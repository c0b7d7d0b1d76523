fn dated(names: [Text]) -> List<Text> {
  of_folders(names).map(date => if date is some(known) { "{known}" } else { "none" })
}

test "a folder's date can be written in many ways" {
  name = each(
    "2027-01-10",
    "2027.1.10",
    "20270110",
    "10-01-2027",
    "10_1_27",
    "10012027",
    "100127",
    "10 Jan 2027",
    "January 10th, 2027",
    "Sunday 10th of January 2027",
    "Aso 10 o Ianuari 2027",
    "Newsletter 2027-01-10 (Epiphany 1)",
    "No 12 10-01-2027",
    "No 12 2027-01-10",
  )
  expect dated([name]) == ["2027-01-10"]
}

test "a name without a whole, real date has none" {
  name = each("", "templates", "2027", "Jan 2027", "10 Jan", "2027-02-30", "99999999")
  expect dated([name]) == ["none"]
}

test "the order of day and month is learned from the other folders" {
  sundays: List<Text> = ["2027-01-03", "2027-01-10"]
  expect dated(["03-01-2027", "10-01-2027"]) == sundays
  expect dated(["01-03-2027", "01-10-2027"]) == sundays
  expect dated(["27-01-03", "27-01-10"]) == sundays
  expect dated(["2027-01-03", "01-10-2027"]) == sundays
}

test "no name is too odd to read" (names: List<Text>) { expect dated(names).size == names.size }
