// The menu beside each sentence, which says whether it may be cut.
import icons { Icon }
import widgets/floating
import widgets/menus
import ../desk
import ../rules/script { Line }

pub view CutMenu(line: Line) {
  live tag = tag_for(line)
  live others = desk.cut_order.filter(other => other.position != line.position)

  <menus.Menu
    class="ghost small cut-tag"
    class.marked={not @tag.is_empty()}
    aria-label="Cut marks for {line.label()}"
    placement={floating.Placement { align: :end }}
  >
    view label() {
      if @tag.is_empty() { <Icon name={icons.scissors}/> } else { {@tag} }
    }
    <menus.CheckboxItem
      checked={line.place is not none}
      on.click={
        desk.set_optional(line, line.place is none)
        menus.close_menu()
      }
    >
      "Optional"
    </menus.CheckboxItem>
    if not @others.is_empty() {
      <div role="group" aria-label="Depends on">
        <small>"Depends on, and is cut with"</small>
        for other in @others { <Dependency line={line} needed={other}/> }
      </div>
    }
  </menus.Menu>
}

view Dependency(line: Line, needed: Line) {
  live depends = line.sentence.cut.needs.has(needed.position)

  <menus.CheckboxItem
    checked={@depends}
    on.click={
      desk.set_dependency(line, needed, not @depends)
      menus.close_menu()
    }
  >
    <span class="needed">"{needed.place else 0}. {needed.sentence.opening()}"</span>
  </menus.CheckboxItem>
}

fn tag_for(line: Line) -> Text {
  var parts = desk.fitted.places_needed(line).map(place => "with {place}")
  if line.place is some(place) { parts.insert(0, "opt {place}") }
  parts.join(", ")
}
