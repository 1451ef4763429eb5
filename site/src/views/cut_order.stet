// The optional sentences, in the order that they're dropped.
import extra/sortable { Sortable }
import ../desk
import ../rules/script { Line }

pub view CutOrder() {
  <section aria-labelledby="order-title">
    <h2 id="order-title">"Cut order"</h2>
    if desk.cut_order.is_empty() {
      <p class="hint">
        "Nothing can be cut. Press the scissors beside a sentence to make it optional."
      </p>
    } else {
      <p class="hint">"The top one goes first. Drag to change the order."</p>
      <Sortable
        class="order"
        items={desk.cut_order}
        id={line => line.position}
        name={line => line.sentence.opening()}
        label="Cut order"
        on.move={move(value)}
      >
        view row(line) { <Row line={line}/> }
      </Sortable>
    }
  </section>
}

fn move(change: sortable.Move<Int>) {
  var order = copy desk.fitted.order
  change.apply(edit order, position => position)
  desk.reorder(order)
}

view Row(line: Line) {
  <div class="entry" class.cut={line.is_cut} class.waiting={line.is_waiting}>
    <b>"{line.place else 0}"</b>
    <span>{line.sentence.opening()}</span>
    <small>{describe(line)}</small>
  </div>
}

fn describe(line: Line) -> Text {
  group = desk.fitted.cut_with(line, desk.pace)
  seconds = F64(group.sum(it => it.sentence.cut.ticks(desk.pace))) / F64(desk.pace)
  state = if line.is_cut { "Cut" } else if line.is_waiting { "Waiting" } else { "Still in" }
  others = if group.size > 1 { " for {count_kinds(group)}" } else { "" }
  "{state} · {seconds.to_fixed(1)} s{others}"
}

fn count_kinds(group: [Line]) -> Text {
  clips = group.count(line => line.sentence.is_clip())
  var parts = List<Text>()
  if clips < group.size {
    parts.push((group.size - clips).with_noun("sentence", "sentences"))
  }

  if clips > 0 { parts.push(clips.with_noun("clip", "clips")) }
  parts.join(" and ")
}
