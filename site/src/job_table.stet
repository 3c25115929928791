// All of a job's candidates side by side, including those whose interviews have ended.
import fields
import icons { Icon }
import extra/data_table
import ../../share/job_details { Skill }
import ../../share/tally { Tally, skills_with }
import ../../src/board { Card }
import ./badges { StandingBadge, stage_label }

data Row { id: Text, name: Text, stage: Text, passed: Int? }
Row is fields.Fields

fn Row.new(card: Card) -> Row {
  Row {
    id: card.id,
    name: card.name,
    stage: stage_label(card.stage, card.is_interviewing),
    passed: card.tallies.map(it => skills_with(it, :passed).size),
  }
}

pub view JobTable(cards: List<Card>, skills: List<Skill>) {
  live rows = cards.map(card => Row(card)).sorted_by(row => row.name)
  live tallies = Map.of(cards, card => (card.id, card.tallies else []))
  live columns = [
    data_table.column("name", "Candidate"),
    data_table.column("stage", "Stage", filter: true),
    data_table.column("passed", "Passed"),
  ] + skills.map(skill => data_table.column(field_for(skill.name), skill.name, has_data: false))
  live table = data_table.table(@rows, row => row.id, @columns, default_sort: "-passed")

  <data_table.DataTable
    table={@table}
    label="Candidates"
    empty="No candidates yet."
    class="pin-first comparison"
  >
    view cell(row, field) {
      match field {
        "name" => <a class="row-link" href="/candidates/{row.id}">{row.name}</a>
        "stage" | "passed" => "{@table.cell_text(row, field)}"
        else => <SkillCell
          found={@tallies.get(row.id)?.first_where(it => field_for(it.skill) == field)}
        />
      }
    }
  </data_table.DataTable>
}

// The prefix keeps a skill that's called "name" apart from that column.
fn field_for(skill_name: Str) -> Text { "skill {skill_name}" }

view SkillCell(found: Tally?) {
  if found is some(it) {
    <StandingBadge standing={it.standing()}>{it.label()}</StandingBadge>
  } else {
    <small class="verdict muted"><Icon name={icons.lock}/>"Sealed"</small>
  }
}
