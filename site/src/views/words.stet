import ../rules/phrases { Phrase }

// A phrase as the presenter sees it, with any pronunciation straight after.
pub view Words(phrase: Phrase) {
  if phrase.guide() is some(guide) {
    // The two are kept on one line, unless they might be too wide for a phone.
    <span class.unbroken={phrase.spoken.size + guide.entry.sounds_like.size < 26}>
      "{phrase.spoken} " <span class="guide">{guide.entry.sounds_like}</span>
    </span>
  } else {
    {phrase.spoken}
  }
}
