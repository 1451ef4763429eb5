import icons { Icon }
import ../recognisers/clips { Clip }

// A clip, drawn so that it can't be mistaken for words to read. It has `seconds_left` while it
// plays.
pub view ClipBlock(clip: Clip, seconds_left: Int? = none) {
  <span class="clip-block" class.untimed={clip.length is none}>
    <b><Icon name={icons.audio_lines}/>"CLIP {clip.shown_length()}"</b>
    if not clip.name.is_empty() { " " <span class="name">{clip.name}</span> }
    if seconds_left is some(seconds) {
      " " <b class="left">"{seconds.with_noun("second", "seconds")} left"</b>
    }
    if not clip.out_words.is_empty() {
      " " <span class="out"><b>"OUT:"</b> " {clip.out_words}"</span>
    }
  </span>
}
