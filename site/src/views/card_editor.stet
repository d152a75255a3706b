// The controls on an open card. Every change takes effect at once.
import icons { Icon }
import ../notebook
import ../rules/cards { Card, Condition, Counted, all_changes, most_conditions }
import ../rules/evidence
import ../rules/situation { Count, neighbor_count }
import ../rules/wording

pub view CardEditor(card: Card, shows_evidence: Bool, on.rewrite: Card) {
  fn set_condition(position: Size, condition: Condition?) {
    var conditions = card.conditions
    if condition is some(changed) {
      conditions[position] = changed
    } else {
      _ = conditions.remove(position)
    }

    on.rewrite(Card { ..card, conditions })
  }

  fn add_condition() {
    unused = Counted.all.first_where(kind => card.conditions.all(it => it.counted != kind))
    if unused is some(counted) { on.rewrite(card.beside([], counted)) }
  }

  <div class="editor">
    <select
      aria-label="What happens"
      value={all_changes.find(card.change) else 0}
      on.change={on.rewrite(Card { ..card, change: all_changes[value] })}
    >
      for i, change in all_changes key i { <option value="{i}">{wording.change(change)}</option> }
    </select>
    for position in 0..card.conditions.size {
      <ConditionEditor
        card={card}
        position={position}
        shows_evidence={shows_evidence}
        on.rewrite={set_condition(position, value)}
        on.remove={set_condition(position, none)}
      />
    }
    <p class="key">
      "Choose one or more counts."
      if shows_evidence {
        " 2/3 under a count means that this happened in 2 of your 3 findings there."
      }
    </p>
    if card.conditions.size < most_conditions {
      <button class="link" on.click={add_condition()}>"Add a condition"</button>
    }
  </div>
}

view ConditionEditor(
  card: Card,
  position: Size,
  shows_evidence: Bool,
  on.rewrite: Condition,
  on.remove,
) {
  live condition = card.conditions[position]

  fn toggle(count: Count) {
    others = @condition.counts.filter(it => it != count)
    counts = if @condition.counts.has(count) { others } else { others + [count] }
    on.rewrite(Condition { ..@condition, counts })
  }

  <div class="condition" role="group" aria-label="Condition {position + 1}">
    <div class="counted">
      <span>
        if position == 0 { "beside this many" } else { "and this many" }
      </span>
      <select
        aria-label="What condition {position + 1} counts"
        value={@condition.counted}
        on.change={on.rewrite(Condition { ..@condition, counted: value })}
      >
        for kind in Counted.all {
          <option value={kind.name}>
            {if kind == :plants { "plants of any kind" } else { kind.name }}
          </option>
        }
      </select>
      if position > 0 {
        <button
          class="ghost icon small"
          aria-label="Remove condition {position + 1}"
          on.click={on.remove()}
        >
          <Icon name={icons.x}/>
        </button>
      }
    </div>
    <div class="counts">
      for count in 0..=neighbor_count {
        <button
          aria-label={wording.amount(count, @condition.counted.singular)}
          aria-pressed={@condition.counts.has(Count(count))}
          on.click={toggle(count)}
        >
          "{count}"
        </button>
      }
      if shows_evidence {
        for count in 0..=neighbor_count {
          <Record tally={evidence.tally_at(card, position, count, notebook.findings)}/>
        }
      }
    </div>
  </div>
}

view Record(tally: evidence.Tally) {
  <span
    class="tally"
    class.always={tally.happened > 0 and tally.happened == tally.chances}
    class.sometimes={0 < tally.happened < tally.chances}
  >
    if tally.chances == 0 { "–" } else { "{tally.happened}/{tally.chances}" }
  </span>
}
