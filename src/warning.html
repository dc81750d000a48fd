<style>
  .warning { font: bold 3.4px sans-serif; fill: #b91c1c }
  .warning-frame { fill: #fef2f2; stroke: #b91c1c; stroke-width: 0.5 }
</style>
