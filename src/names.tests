import calls { Edit }
import tasks
import server/scenarios { TestClient, kill, start }
import ../share/samples { characters_where, piece_of }
import ./account
import ./clients { invited, joined, signed_in }
import ./main { play }
import ./people
import ./sample_day
import ./studio { in_studio, log }

const taken = "Someone else in the book has that name. Add an initial or a surname."

fn rename(person: TestClient, name: Text) {
  _ = person.send(Server.account.rename(Edit.of(person.send(Server.account.my_name()), name)))
}

test "names that read alike have the same key" {
  alike =
    each("ZOË LI", " Zoë  Li ", "Zoe\u{308} Li", "Zoë\u{a0}Li", "Zo\u{200b}ë Li", "\u{ff3a}oë Li")
  expect key(alike) == key("Zoë Li")
}

expect ["Zoe Li", "Zoë L", "ZoëLi"].all(other => key(other) != key("Zoë Li"))

// A character such as ™ stands for letters.
fn spells_something(char: Char) -> Bool {
  unicode.nfkc("{char}").chars.list().any(it => unicode.is_letter(it) or unicode.is_digit(it))
}

test "only a letter, a digit or an accent makes one person's name differ from another's" {
  set_time_limit(2m)
  expect characters_where(char => {
    if spells_something(char) { return false }
    is_accent = unicode.nfkc("{char}").chars.list().all(it => unicode.mark_category(it) is not none)
    not is_disguised("{char}")
      or (not is_accent and not is_disguised("Bo{char}") and key("Bo{char}") != key("Bo"))
  }) == []
}

test "a word in Latin letters can't borrow one from another alphabet" {
  set_time_limit(2m)
  expect characters_where(char => {
    is_foreign = unicode.nfkc("{char}").chars.list().any(it => {
      unicode.is_letter(it)
        and not unicode.is_default_ignorable(it)
        and unicode.script(it) is not :latin | :common | :han | :hiragana | :katakana | :hangul
          | :bopomofo
    })

    is_foreign and not is_disguised("B{char}")
  }) == []
}

test "a whole word of Greek or Cyrillic letters has the key of the Latin one that it's drawn like" {
  (foreign, latin) = each(
    ("АВЕІЈКМНОРСЅТХ", "ABEIJKMHOPCSTX"),
    ("аеіјорсѕух", "aeijopcsyx"),
    ("ΑΒΕΖΗΙΚΜΝΟΡΤΥΧο", "ABEZHIKMNOPTYXo"),
    ("Јоёʼѕ", "Joë's"),
  )

  expect key(foreign) == key(latin)
}

expect key("Нина") != key("Nina") and key("Kiln 🔴") != key("Kiln 🔵")

test is_disguised {
  "Inês O'Neil-Duarte"  => false
  "Анна Smith"          => false
  "森 健二"             => false
  "علی\u{200c}رضا"      => false
  "山田たろうJr."       => false
  "Kaʻiulani (2)"       => false
  "Наталʼя Κωστή"       => false
  "प्रिया नायर"          => false
  "Nguyễn\u{a0}Thị Hoa" => false
  "Ann ⭐"              => true
  "\u{410}nn"           => true
  "B\u{3bf}"            => true
  "\u{202e}nnA\u{202c}" => true
  "An\u{1}n"            => true
  "\u{200b}"            => true
}

test "Bo can't pass his piece off as Ann's by taking her name" with scenarios {
  in_studio(studio => {
    log(studio.bo, studio.bertha, piece_of("Weight", 60))
    for name in ["Ann", "ann ", "A\u{200b}nn"] {
      expect rename(studio.bo, name) fails e and e.message == taken
    }

    expect rename(studio.bo, "\u{410}nn") fails e and e.message.contains("plain letters")
    expect studio.sheet(studio.bertha).thickest()?.written.name == "Bo"
    rename(studio.bo, "BO")
    expect studio.sheet(studio.bertha).thickest()?.written.name == "BO"
  })
}

test "a name is refused if it's drawn like someone else's, or isn't drawn at all" with scenarios {
  in_studio(studio => {
    rename(studio.tess, "Tess O'Neil")
    for name in ["\u{412}\u{43e}", "Tess O\u{2019}Neil"] {
      expect rename(studio.ann, name) fails e and e.message == taken
    }

    // These are a Braille blank, an Armenian o, a Cherokee B and an accent by itself.
    for name in ["Bo\u{2800}", "\u{2800}", "B\u{585}", "\u{13f4}o", "\u{301}"] {
      expect rename(studio.ann, name) fails e and e.message.contains("plain letters")
    }
  })
}

test "of three people who ask for one name at once, just one gets it" with scenarios {
  play(() => {
    names = ["ann", "bo", "cy"]
    askers = names.map(name => joined(name))
    simulate(only: [], () => {
      replies = tasks.map_index(
        3,
        i => askers[i].post_call(Server.account.rename(Edit.of(names[i], "Dee"))),
      )
      expect replies.count(reply => reply.status() == 200) == 1
      expect replies.count(reply => reply.contains(taken)) == 2
      expect askers.count(asker => asker.send(Server.account.my_name()) == "Dee") == 1
    })
  })
}

test "an invitation can't take a name, even a leaver's, or rename someone who has joined"
    with scenarios {
  play(() => {
    (admin, (_, ann_id), bo) = (signed_in("admin"), invited("ann"), joined("bo"))
    admin.send(Server.people.set_disabled(ann_id, true))
    expect admin.send(Server.people.invite("Ann", "cy@example.com", :blower)) fails e
      and e.message == taken
    expect admin.send(Server.people.list()).size == 3

    expect admin.send(Server.people.invite("Cy", "bo@example.com", :blower)) fails _
    expect bo.send(Server.account.my_name()) == "bo"
  })
}

test "an invitation can be sent again, and withdrawing it frees its name" with scenarios {
  play(() => {
    admin = signed_in("admin")
    for _ in 0..2 {
      admin.send(Server.people.invite("Cy", "cy@example.com", :blower))
    }

    for person in admin.send(Server.people.list()).filter(it => it.is_invited) {
      admin.send(Server.people.withdraw(person.id))
    }

    admin.send(Server.people.invite("Cy", "cyril@example.com", :blower))
    expect admin.send(Server.people.list()).map(it => it.name).sorted() == ["Admin", "Cy"]
  })
}

test "nobody shares a name with one of the sample day's people, whichever came first"
    with scenarios {
  play(() => {
    (admin, name) = (signed_in("admin"), each("Priya Nair", "Ruth Abel"))
    rename(admin, name)
    expect admin.send(Server.sample_day.fill()) fails e
      and e.message == "Someone here has the same name as one of the sample day's people."
    rename(admin, "Admin")
    admin.send(Server.sample_day.fill())
    expect rename(admin, name) fails e and e.message == taken
  })
}
