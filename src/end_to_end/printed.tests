// Reads back what the tool prints, and has the wording that several tests expect.
import ../money { Usd }
import ../worlds { dollars }

// A printed report's lines, with one space between words. Notes are left out.
pub data Report { totals: List<Text>, summary: List<Text>, sections: List<PrintedSection> }

// `rows` are those below its title, its underline and its headings.
pub data PrintedSection { title: Text, rows: List<Text> }

pub fn read_report(output: Str) -> Report {
  blocks = output.split_text("\n\n").map(block => {
    block.lines()
      .filter(line => not line.starts_with(" "))
      .map(line => line.words().list().join(" "))
  })

  [_opening, totals, summary, ..] = blocks else panic("a report begins with these")
  sections = blocks[3..].map(block => PrintedSection { title: block[0], rows: copy block[3..] })
  Report { totals, summary, sections }
}

pub fn Report.rows_under(self, title: Str) -> List<Text> {
  @sections.filter(section => section.title == title).flat_map(section => section.rows)
}

pub fn word_at(row: Str, at: Int) -> Str { row.words().get(at) else panic("the row is too short") }

pub fn cents_of(amount: Str) -> Int {
  (Usd.read(amount.replace(",", "")) else panic("an amount")).units
}

pub fn shown(cents: Int) -> Text { dollars(cents).with_commas() }

pub fn repeats_warning(invoice: Str, count: Int, place: Str) -> Text {
  "invoice {invoice} has repeated lines ({count}, starting at {place}). "
    + "They're counted, so check that they weren't pasted twice."
}

pub const renewal_ignored =
  "line 3 of the history is ignored for PPO, as line 4 was recorded later "
    + "and ends that coverage first. If it stands, record it again."

pub const ask_header = "sent,employee,name,plan,coverage_month,proper_tier,billed,due,"
  + "already_requested,credit,deadline,source,why,closed\n"
