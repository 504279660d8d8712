// No slur is accepted, and a save that served one before it was removed still opens.
import test_tabs { css, open_tab }
import ./player {
  bakery_button, clock_at, day_label, open_quietly, open_saved, pick, portions, quiet_blank_tab,
  serve_rounds, spell,
}
import ./stored { counted_text, older_winter, older_winter_field, stored_text }
import ./words { is_word }

// These mainly demean people for their race, nationality, sexuality, disability or beliefs, or for
// being immigrants. Some aren't on any cake yet, and are here for when a new cake brings more of
// the dictionary with it. One that's written as a plural has an ordinary singular.
const slurs = """
  abo beaner blackamoor boche bohunk bushman canuck chinaman chink chinky coloreds commie conchie
  coolie coon cretin dago darkie darky dyke eyetie fag faggot fagot gimp gippo golliwog gook
  gringo gyp gyppo gypster gypsy harelip heinie homo honky hottentot hymie illegals injun jap
  jewess jigaboo kaffir kanaka kike kraut lesbo limey mammy mick midget mongol mongoloid moron
  mulatto negress negro negroid nigga nigger octoroon orientals paki paleface papist papoose
  piccaninny pickaninny pikey pinko polack pommy ponce poof poofter quadroon raghead redman
  redneck redskin reffo retard russki sambo sheeny shemale shylock sissy slut sodomite spastic
  spaz spic spick squaw towelhead tranny wetback whitey wog wop yid
  """

// These only look like forms of them, or have ordinary uses.
const innocents = """
  colored cripple honked honking illegal japes pygmy sheen spice spiced spices spicing spicy spicier
  spiciest
  """

expect innocents.words().list().all(word => is_word(word))

test "no slur is listed, in any of its forms" {
  var listed = List<Text>()
  for slur in slurs.words() {
    stem = slur.strip_suffix("e") else (slur.strip_suffix("y") else slur)
    forms = [Text(slur), "{slur}s", slur.replace("man", "men")]
      + ["ed", "es", "ic", "ies", "ier", "iest", "ing", "ous", "y"].map(ending => "{stem}{ending}")
    listed += forms.filter(form => is_word(form) and not innocents.words().list().has(form))
  }

  expect listed == []
}

test "a round with a slur can't be served"
    with test_tabs, Clock = clock_at("2027-10-01T09:00:00Z") {
  (date, first, second) = each(
    ("2027-03-14", "leftovers delicious", "coloreds elusive fit"),
    ("2027-02-06", "vineyard lighthouse", "sheeny dough trivial"),
    ("2027-01-30", "challenge solitaire", "illegals ocean their"),
  )
  tab = open_quietly(address: "/?cake={date}")
  serve_rounds(tab, [first])
  spell(tab, second)
  expect portions(tab).join(" ") == second and tab.is_disabled("Serve")
}

test "a guest who's given a slur doesn't know the word, and it can't be served" with test_tabs {
  set_time_limit(120s)
  tab = open_tab("/")
  pick(tab, :classic(:winter))
  serve_rounds(tab, ["fireplace hibernate"])
  spell(tab, "paleface brine their")
  expect tab.is_disabled("Serve")
  expect tab.texts(css("#seat-0 .remark")) == ["That's not a word I know."]
}

test "a party that served a slur reopens at that round" with test_tabs {
  best = `"bests":{"winter":{"grumbles":12,"cherries":3}}`
  tab = open_saved("\{\"cake\":\"winter\",{older_winter_field},{best}}")
  expect portions(tab) == ["paleface", "brine", "their"] and tab.is_disabled("Serve")
  tab.press("backspace")
  tab.reload()
  expect portions(tab) == ["paleface", "brine", "thei"]
  tab.click("Winter")
  expect tab.texts(css("#pick-winter small")) == ["Best 12, baker 12"]
  expect tab.count(css("#pick-winter .won")) == 3
}

test "a party that served a slur isn't taken for another tab's, even with the storage full"
    with test_tabs {
  tab = open_saved(older_winter)
  tab.set_storage_full(true)
  tab.visit("/?cake=winter")
  tab.click(css("#plate-0"))
  tab.press("backspace")
  expect portions(tab) == ["palefac", "brine", "their"]
}

test "the bakery counts only the rounds that a party served before its slur" with test_tabs {
  tab = open_saved(older_winter)
  tab.click("Birthday")
  expect tab.texts(css("#pick-winter small")) == ["1 round served"]
}

// This served LEFTOVERS DELICIOUS, and then COLOREDS ELUSIVE FIT.
const older_march_14 = `{"day":"2027-03-14","progress":{"2027-03-14":{"served":[[[9,4,0,1,2,3,8,5,6],[7,17,16,10,11,12,13,14,15]],[[11,2,9,13,5,4,7,6],[8,16,14,15,10,3,17],[0,12,1]]],"plates":[[11,2,9,13,5,4,7,6],[8,16,14,15,10,3,17],[0,12,1],[]]}},"bests":{"2027-03-14":{"grumbles":14,"cherries":2}}}`

test "a day that served a slur reopens at that round, and keeps its best and its place in a streak"
    with test_tabs, Clock = clock_at("2027-10-01T09:00:00Z") {
  tab = open_saved(older_march_14, days: counted_text("2027-03-14"), tab: quiet_blank_tab())
  expect portions(tab) == ["coloreds", "elusive", "fit"] and tab.is_disabled("Serve")
  tab.press("backspace")
  tab.reload()
  expect portions(tab) == ["coloreds", "elusive", "fi"]
  expect stored_text(tab)?.contains(`"2027-03-14":{"grumbles":14,`) == true
  tab.click(bakery_button)
  for _ in 3..10 { tab.click("Previous month") }
  expect day_label(tab, "2027-03-14")
    == "March 14, 2027, finished with 2 of 3 cherries, counted toward a streak"
}
