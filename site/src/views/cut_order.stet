// The optional sentences, in the order that they're dropped.
import extra/sortable { Sortable }
import ../desk
import ../rules/script { Line }

pub view CutOrder() {
  <section aria-labelledby="order-title">
    <header>
      <h2 id="order-title">"Cut order"</h2>
      <label data-tip="Put back earlier cuts that fit in the time a long one leaves">
        <input
          type="checkbox"
          checked={desk.uses_spare_time}
          on.change={desk.set_uses_spare_time(checked)}
        />
        "Use spare time"
      </label>
    </header>
    if desk.cut_order.is_empty() {
      <p class="hint">
        "Nothing can be cut. Press the scissors beside a sentence to make it optional."
      </p>
    } else {
      <p class="hint">"The top one goes first. Drag to change the order."</p>
      <Sortable
        class="order"
        items={desk.cut_order}
        id={line => line.position}
        name={line => line.sentence.opening()}
        label="Cut order"
        on.move={move(value)}
      >
        view row(line) { <Row line={line}/> }
      </Sortable>
    }
  </section>
}

fn move(change: sortable.Move<Int>) {
  var order = copy desk.fitted.order
  change.apply(edit order, position => position)
  desk.reorder(order, change.id)
}

view Row(line: Line) {
  <div
    class="entry"
    class.cut={line.is_cut}
    class.waiting={line.is_waiting}
    class.put-back={line.is_put_back}
  >
    <b>"{line.place else 0}"</b>
    <span>{line.sentence.opening()}</span>
    <small>{describe(line)}</small>
  </div>
}

fn describe(line: Line) -> Text {
  group = desk.fitted.cut_with(line)
  seconds = F64(group.sum(it => it.sentence.cut.ticks(desk.pace))) / F64(desk.pace)
  others = if group.size > 1 { " for {count_kinds(group)}" } else { "" }
  "{state_of(line)} · {seconds.to_fixed(1)} s{others}"
}

fn state_of(line: Line) -> Text {
  if line.is_cut { return "Cut" }
  if line.is_put_back { return "Put back" }
  if line.is_waiting { "Waiting" } else { "Still in" }
}

fn count_kinds(group: [Line]) -> Text {
  clips = group.count(line => line.sentence.is_clip())
  var parts = List<Text>()
  if clips < group.size {
    parts.push((group.size - clips).with_noun("sentence", "sentences"))
  }

  if clips > 0 { parts.push(clips.with_noun("clip", "clips")) }
  parts.join(" and ")
}
