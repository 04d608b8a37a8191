<style>
  text { font-family: Georgia, "Liberation Serif", serif; fill: #26323f }
  .paper { fill: #fbf6ea }
  .title { font-size: 34px; font-weight: bold }
  .rules { font-size: 17px }
  .caption { font-size: 15px; font-weight: bold; letter-spacing: 2px; text-anchor: middle }
  .footer { font-size: 15px; font-style: italic; text-anchor: middle }
  .panel { fill: #fffdf7; stroke: #26323f; stroke-width: 1.5 }
  .land { fill: #f0f3e4 }
  .grid { stroke: #dde3cc }
  .route { stroke: #2f6690; stroke-width: 2 }
  .struts { stroke: #26323f; stroke-width: 4; stroke-linecap: round }
  .blank, .town, .given { fill: #fff; stroke: #26323f; stroke-width: 2 }
  .given { fill: #a63a2b }
  .initial { font-size: 16px; font-weight: bold; text-anchor: middle }
  .on-given { fill: #fff }
  .name { font-size: 15px; font-style: italic; text-anchor: middle }
  #map .name { stroke: #f0f3e4; stroke-width: 3; stroke-linejoin: round; paint-order: stroke }
  .airship { fill: #ecd9a8; stroke: #26323f; stroke-width: 1.5; stroke-linejoin: round }
  .trim { fill: #a63a2b }
  .wire { fill: none; stroke: #26323f; stroke-width: 1 }
</style>
