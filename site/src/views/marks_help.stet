// A reminder of the marks that can be typed in the copy.
import icons { Icon }
import widgets/menus

table Example | typed: Str                         | meaning: Str {
  optional    | "[opt 1]"                          | "Before a sentence, makes it optional. The lowest number is cut first."
  depends     | "[with 1]"                         | "Before a sentence, cuts it whenever [opt 1] is cut."
  round       | "2,487[round]"                     | "Rounds a figure, and says “nearly” or “just over”."
  sense       | "1984[year]"                       | "Settles a doubt. There's also [number], [score], [range] and more."
  goes_on     | "Mr.[goes-on]"                     | "Says that the sentence goes on after a stop. The other answer is [ends-here]."
  heading     | "# Weather"                        | "Names a story, and isn't read out."
  clip        | "[clip 0:18 Reeve | long overdue]" | "On a line of its own, plays a clip. Its length comes first. Its name and out words may be left out."
}

pub view MarksHelp() {
  <menus.Popover class="ghost small" aria-label="Marks" popup_label="Marks">
    view label() { <Icon name={icons.brackets}/>"Marks" }
    <p>"Your decisions are kept in the copy. Click in the script to make them, or type them."</p>
    <dl>
      for example in Example.all {
        <dt>{example.typed}</dt>
        <dd>{example.meaning}</dd>
      }
    </dl>
  </menus.Popover>
}
