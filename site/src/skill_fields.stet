// One skill in a job's form.
import editing { Draft }
import icons { Icon }
import text_search
import widgets/combobox { MultiSelect, Option }
import ../../share/job_details { Skill, SkillKey }
import ../../src/people { Person }
import ./layout { Field }

pub view SkillFields(
  edit skill: Draft<Skill>,
  number: Int,
  saved: Skill?,
  colleagues: List<Person>,
  can_remove: Bool,
  on.remove,
) {
  <div class="card skill-fields">
    <Field label="Skill {number}" value={edit @skill.name} required/>
    <Field
      label="What it takes to pass"
      aria-label="What it takes to pass skill {number}"
      value={edit @skill.bar}
    />
    <button
      type="button"
      class="ghost icon"
      aria-label="Remove skill {number}"
      disabled={not can_remove}
      on.click={on.remove()}
    >
      <Icon name={icons.x}/>
    </button>
    <div class="whole-row">
      <p class="field-name">"Qualified to judge it"</p>
      <JudgePicker
        label="Qualified to judge skill {number}"
        chosen_ids={@skill.judge_ids.value() else []}
        colleagues={colleagues}
        on.change={@skill.judge_ids.set(value)}
      />
    </div>
    if saved is some(before) and not SkillKey(before.name).matches(@skill.name.text()) {
      <p class="alert warning whole-row">
        "A renamed skill starts untested. Marks for “{before.name}” won't count toward it."
      </p>
    }
  </div>
}

view JudgePicker(
  label: Str,
  chosen_ids: List<Text>,
  colleagues: List<Person>,
  on.change: List<Text>,
) {
  var search = ""
  live chosen =
    chosen_ids.filter_map(id => colleagues.first_where(it => it.id == id).map(as_option))
  live matches =
    colleagues.filter(it => not it.is_disabled and text_search.contains(it.name, @search))

  <MultiSelect
    aria-label={label}
    placeholder="Add a colleague…"
    chosen={@chosen}
    options={@matches.map(as_option)}
    no_options="Nobody else matches. You can invite colleagues under People."
    on.search={@search = value}
    on.change={on.change(value.map(option => option.value))}
  />
}

fn as_option(person: Person) -> Option { Option { value: person.id, label: person.name } }
