import ./helpers { rows, spaces }

test "a value is split at its last =, and spaces and tabs around each name are ignored" {
  expect read([" R&D, grade=2\t= \t730 East "]).name_for("R&D, grade=2") == "730 East"
}

test "any kind of space is ignored around a name, and stays inside it" {
  space = "{each(spaces.char_list())}"
  expect read(["_Parts_East _=_ 410_E_".replace("_", space)]).name_for("Parts{space}East")
    == "410{space}E"
  expect read(["Parts={space}"]) fails :bad_name(_)
  expect read(["Parts=(void){space}"]) fails :bad_name(_)
  expect read(["Parts=410", "Parts{space}=411"]) fails :repeated("Parts")
}

test "any other department keeps its name, however like the old one it is" {
  name = each("parts", "Part", "Parts East", "Parts\u{a0}", "410")
  expect read(["Parts=410"]).name_for(name) == name
}

test "a name is replaced only once" {
  swapped = read(["Parts=Sales", "Sales=Parts"])
  expect (swapped.name_for("Parts"), swapped.name_for("Sales")) == ("Sales", "Parts")
  expect read(["Parts=Sales", "Sales=520"]).name_for("Parts") == "Sales"
}

expect read(["Sales=520", "Parts"]) fails :no_equals_sign("Parts")
expect read([""]) fails :no_equals_sign("")

test "neither name may be empty, hold a line break or be (void)" {
  name = each("", " \t", "a\nb", "a\rb", "a\n", "\ra", "(void)", " (VoId) ")
  value: Text = each("{name}=410", "Parts={name}")
  expect read([value]) fails :bad_name(_)
}

test "an old name can't be given twice, even with the same new one" {
  expect read(["Parts=410", "Sales=520", each("Parts =411", "Parts=410")]) fails :repeated("Parts")
}

test "an old name is unused unless a department row has it, even one that doesn't stand" {
  all = rows("""
    7,department,2026-01-01,Stores,2026-01-01
    7,department,2026-01-01,Parts,2026-01-02
    7,department,2026-01-01,(void),2026-01-03
    7,hours,2026-01-01,40,2026-01-01
    """)
  expect read(["parts=1", "Stores=2", "7=3", "Parts=4", "40=5", "4=6"]).unused_in(all)
    == ["parts", "7", "40", "4"]
}
