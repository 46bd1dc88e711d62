import ../hues { Color }

// A style can be given numbers but not a Text, so this can't use `Color.css`.
pub view Swatch(color: Color) {
  <span class="swatch" style.background-color="rgb({color.red} {color.green} {color.blue})"></span>
}
