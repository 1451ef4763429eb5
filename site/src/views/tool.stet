import icons { Icon }

// A button in a pane's header, which has an icon and a tooltip.
pub view Tool(label: Str, icon: icons.Drawing, ...button) {
  <button class="ghost icon small" aria-label={label} data-tip={label} ...>
    <Icon name={icon}/>
  </button>
}
