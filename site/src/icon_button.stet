import icons { Icon }

// A button with only an icon. Its label is a tooltip, and is read by screen readers.
pub view IconButton(label: Str, icon: icons.Drawing, ...button) {
  <button type="button" class="icon" aria-label={label} data-tip={label} ...>
    <Icon name={icon}/>
  </button>
}
