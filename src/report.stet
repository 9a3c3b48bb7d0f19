// Lays out the print list and the desk chart.
import printf
import unicode
import ./library { Passage }
import ./outcomes { ConcertPlan, Outcome }
import ./parts { Part, Plan }
import ./planner { SectionPlan, WorkPlan }

pub fn print_list(concerts: [ConcertPlan]) -> Text {
  introduction = "The desk chart says which voices go in each part. Copies include the spares."
  document("PRINT LIST", introduction, concerts, copies_of_work)
}

pub fn desk_chart(concerts: [ConcertPlan]) -> Text {
  introduction =
    "Each passage shows the voice to read. Desk 1 is at the front, and voice 1 is on top."
  document("DESK CHART", introduction, concerts, chart_of_work)
}

spec fn unplanned_count(outcome: Outcome) -> Int {
  match outcome {
    :planned(work) => work.sections.count(section => section.plan is none)
    :not_planned(_) => 1
  }
}

// Returns a line for each work or section that has no plan.
pub fn problems(concerts: [ConcertPlan]) -> List<Text> {
  claim result.size
    == concerts.sum(concert => concert.entries.sum(entry => unplanned_count(entry.outcome)))

  var lines = List<Text>()
  for concert in concerts {
    for entry in concert.entries {
      reasons: List<Text> = match entry.outcome {
        :planned(work) => work.sections.filter(section => section.plan is none).map(why_unplanned)
        :not_planned(reason) => [reason]
      }

      for reason in reasons { lines.push("{concert.name}: {entry.work}: {reason}") }
    }
  }

  lines
}

fn why_unplanned(section: SectionPlan) -> Text {
  title = section.section.title
  if section.doubt is some(doubt) {
    lack = match doubt.kind {
      :no_staff => "no staff"
      :no_notes => "no notes on its own staff"
    }

    return "{title} has {lack} in {doubt.movement} (doubtful staves: {doubt.staves.join(", ")})"
  }

  widest = section.divisi
      .filter(divisi => divisi.passage.voices > 1)
      .max_by(divisi => divisi.passage.voices)
    else return "{title} plays, but has no desks"
  desks = section.planned_desks.with_noun("desk", "desks")
  "{title} has {desks} for {widest.passage.voices} voices in {widest.movement}, {bars(widest.passage)}"
}

fn document(
  title: Str,
  introduction: Str,
  concerts: [ConcertPlan],
  body: fn(WorkPlan) -> Text,
) -> Text {
  var text = "{title}\n{introduction}\n"
  for concert in concerts {
    text.add("\n" + line("== {concert.name} =="))
    for entry in concert.entries {
      text.add("\n" + line("-- {entry.work} --"))
      text.add(match entry.outcome {
        :planned(work) => body(work)
        :not_planned(reason) => not_planned(reason)
      })
    }
  }

  text
}

fn copies_of_work(work: WorkPlan) -> Text {
  var rows: List<List<Text>> = [["Section", "Part", "Desks", "Spares", "Copies"]], notes = ""
  for section in work.sections {
    if section.plan is some(plan) {
      rows.append(copy_rows(section, plan))
    } else {
      notes.add(not_planned(why_unplanned(section)))
    }
  }

  if not work.other_staves.is_empty() {
    notes.add(line("Staves in no string section: {work.other_staves.join(", ")}"))
  }

  unicode.format_table(rows, [:left, :left, :left, :right, :right]) + notes
}

fn copy_rows(section: SectionPlan, plan: Plan) -> List<List<Text>> {
  var rows = List<List<Text>>(), total = plan.copies.sum()
  for index, part in plan.parts {
    label = if section.is_tacet { "tacet" } else { part_label(index) }
    rows.push(copy_row(section, label, part, plan.copies[index]))
  }

  if section.sitting_out() is some(sheet) {
    rows.push(copy_row(section, "tacet", sheet, sheet.desk_count()))
    total += sheet.desk_count()
  }

  if rows.size > 1 { rows.push(["", "total", "", "{plan.spares}", "{total}"]) }

  rows
}

fn copy_row(section: SectionPlan, label: Str, part: Part, copies: Int) -> List<Text> {
  [section.section.title, label, desks_of(part), "{copies - part.desk_count()}", "{copies}"]
}

fn chart_of_work(work: WorkPlan) -> Text { work.sections.map(chart_of_section).join("\n") }

fn chart_of_section(section: SectionPlan) -> Text {
  plan = section.plan else return not_planned(why_unplanned(section))
  heading = "{section.section.title}, {section.desks.with_noun("desk", "desks")}"
  if section.is_tacet { return "{heading}: tacet\n" }

  var top = line("{heading} (staves: {section.staves.join(", ")})"), readers = "Every desk"
  if section.sitting_out() is some(sheet) {
    top.add(tacet_line(sheet))
    readers = "Every other desk"
  }

  if section.divisi.is_empty() { return top + "No divisi. {readers} reads part A.\n" }

  var rows: List<List<Text>> = [
    ["", "", "Desks"] + plan.parts.map(desks_of),
    ["", "", "Part"] + List.filled_by(plan.parts.size, part_label),
  ]
  for index, divisi in section.divisi {
    place: List<Text> = [divisi.movement, bars(divisi.passage), voices_of(divisi.passage)]
    rows.push(place + plan.parts.map(part => "{part.voices[index]}"))
  }

  top + unicode.format_table(rows, [])
}

fn tacet_line(sheet: Part) -> Text {
  desks = desks_of(sheet)
  if sheet.desk_count() == 1 { "Desk {desks} is tacet.\n" } else { "Desks {desks} are tacet.\n" }
}

// Parts are lettered, so that they aren't mistaken for desks or voices. After Z comes AA.
fn part_label(index: Size) -> Text {
  letter = "{Char(u8('A' + index % 26))}"
  if index < 26 { letter } else { part_label(index / 26 - 1) + letter }
}

fn desks_of(part: Part) -> Text {
  if part.desk_count() == 1 { "{part.first_desk}" } else { "{part.first_desk}-{part.last_desk}" }
}

fn bars(passage: Passage) -> Text {
  if passage.first_bar == passage.last_bar { return "bar {passage.first_bar}" }
  "bars {passage.first_bar}-{passage.last_bar}"
}

fn voices_of(passage: Passage) -> Text {
  "in {passage.voices}" + if passage.correction is none { "" } else { " (corrected)" }
}

fn not_planned(reason: Str) -> Text { line("NOT PLANNED: {reason}") }

// Names come from other people's files, so they mustn't add lines or control a terminal.
fn line(text: Str) -> Text { printf.replace_control_chars(text) + "\n" }
