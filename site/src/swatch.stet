import ./rules/birds { Band }

pub view Swatch(band: Band) {
  <span
    class="swatch"
    role="img"
    aria-label={band.title}
    style.background-color={band.color}
  ></span>
}
