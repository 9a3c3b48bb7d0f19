import ./library { Movement, Staff }
import ./outcomes { Entry }
import ./season { Concert, Counts }

fn gala() -> List<ConcertPlan> {
  concert = Concert {
    name: "Gala",
    desks: Counts { violin1: 6, violin2: 1, viola: 1, bass: 2 },
    spares: Counts { violin1: 2, bass: 1 },
    works: [],
  }

  movement = Movement {
    name: "Adagio",
    staves: [
      Staff { name: "Harp", sections: [] },
      Staff { name: "Violini", sections: [:violin1, :violin2] },
      Staff { name: "Viole", sections: [:viola] },
      Staff { name: "Celli", sections: [:cello] },
    ],
    passages: [
      Passage { section: :violin1, first_bar: "3", last_bar: "8", voices: 2 },
      Passage { section: :violin1, first_bar: "12a", last_bar: "12a", voices: 3 },
      Passage { section: :viola, first_bar: "5", last_bar: "6", voices: 2 },
    ],
  }

  work = planner.plan_work(concert, "suite", [movement]) else panic("it has strings")
  entries: List<Entry> = [
    Entry { work: "suite", outcome: :planned(work) },
    Entry { work: "two\nlines", outcome: :not_planned("it's lost") },
  ]
  [ConcertPlan { name: "Gala", entries }]
}

test "the print list" {
  expect print_list(gala()) == """
    PRINT LIST
    The desk chart says which voices go in each part. Copies include the spares.

    == Gala ==

    -- suite --
    Section      Part   Desks  Spares  Copies
    Violin I     A      1-2         1       3
    Violin I     B      3           1       2
    Violin I     C      4           0       1
    Violin I     D      5-6         0       2
                 total              2       8
    Violin II    A      1           0       1
    Double bass  tacet  1-2         1       3
    NOT PLANNED: Viola has 1 desk for 2 voices in Adagio, bars 5-6
    NOT PLANNED: Cello plays, but has no desks
    Staves in no string section: Harp

    -- two�lines --
    NOT PLANNED: it's lost

    """
}

test "the desk chart" {
  expect desk_chart(gala()) == """
    DESK CHART
    Each passage shows the voice to read. Desk 1 is at the front, and voice 1 is on top.

    == Gala ==

    -- suite --
    Violin I, 6 desks (staves: Violini)
                      Desks  1-2  3  4  5-6
                      Part   A    B  C  D
    Adagio  bars 3-8  in 2   1    1  2  2
    Adagio  bar 12a   in 3   1    2  2  3

    Violin II, 1 desk (staves: Violini)
    No divisi. Every desk reads part A.

    NOT PLANNED: Viola has 1 desk for 2 voices in Adagio, bars 5-6

    NOT PLANNED: Cello plays, but has no desks

    Double bass, 2 desks: tacet

    -- two�lines --
    NOT PLANNED: it's lost

    """
}

expect [0, 25, 26, 27, 701, 702].map(index => part_label(Size(index))).join(" ")
  == "A Z AA AB ZZ AAA"
