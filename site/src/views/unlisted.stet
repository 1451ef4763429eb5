// Names in the bulletin that the presenter will have no help with.
import icons { Icon }
import ../desk
import ../rules/problems
import ./station_dialog

pub view Unlisted() {
  live names = problems.unlisted_names(desk.read)

  if @names.is_empty() { return }
  <section aria-labelledby="unlisted-title">
    <h2 id="unlisted-title">"Not on the station list"</h2>
    <p class="hint">"These get no pronunciation unless you add one."</p>
    <div class="names">
      for name in @names {
        <button
          class="small"
          aria-label="Add {name} to the list"
          on.click={station_dialog.open_to_add(name)}
        >
          <Icon name={icons.plus}/>{name}
        </button>
      }
    </div>
  </section>
}
