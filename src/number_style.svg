<style>
  .uncross .uncross-number { font-family: Arial, "Liberation Sans", sans-serif; font-size: 12px; font-weight: bold }
  .uncross .uncross-number { fill: #a63a2b; text-anchor: middle }
  .uncross .uncross-number { stroke: #f0f3e4; stroke-width: 3; stroke-linejoin: round; paint-order: stroke }
</style>
