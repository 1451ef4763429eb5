import ./phrases { Phrase }

// A phrase as the presenter sees it, with any pronunciation straight after.
pub view Words(phrase: Phrase) {
  {phrase.spoken}
  if phrase.guide() is some(guide) { " " <span class="guide">{guide.entry.sounds_like}</span> }
}
