<style>
  .uncross text { font-family: Georgia, "Liberation Serif", serif; fill: #26323f }
  .uncross text { font-style: normal; font-weight: normal; font-variant: normal; text-transform: none }
  .uncross text { letter-spacing: normal; word-spacing: normal }
  .uncross .uncross-paper { fill: #fbf6ea }
  .uncross .uncross-title { font-size: 34px; font-weight: bold }
  .uncross .uncross-rules { font-size: 17px }
  .uncross .uncross-caption { font-size: 15px; font-weight: bold; letter-spacing: 2px; text-anchor: middle }
  .uncross .uncross-footer { font-size: 15px; font-style: italic; text-anchor: middle }
  .uncross .uncross-panel { fill: #fffdf7; stroke: #26323f; stroke-width: 1.5 }
  .uncross .uncross-land { fill: #f0f3e4 }
  .uncross .uncross-grid { stroke: #dde3cc }
  .uncross .uncross-route { stroke: #2f6690; stroke-width: 2 }
  .uncross .uncross-struts { stroke: #26323f; stroke-width: 4; stroke-linecap: round }
  .uncross .uncross-blank, .uncross .uncross-town, .uncross .uncross-given { fill: #fff; stroke: #26323f; stroke-width: 2 }
  .uncross .uncross-given { fill: #a63a2b }
  .uncross .uncross-initial { font-size: 16px; font-weight: bold; text-anchor: middle }
  .uncross .uncross-on-given { fill: #fff }
  .uncross .uncross-name { font-size: 15px; font-style: italic; text-anchor: middle }
  .uncross .uncross-map .uncross-name { stroke: #f0f3e4; stroke-width: 3; stroke-linejoin: round; paint-order: stroke }
  .uncross .uncross-airship { fill: #ecd9a8; stroke: #26323f; stroke-width: 1.5; stroke-linejoin: round }
  .uncross .uncross-trim { fill: #a63a2b }
  .uncross .uncross-wire { fill: none; stroke: #26323f; stroke-width: 1 }
</style>
