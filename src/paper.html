<style>
  text { font: 3px sans-serif; fill: #1d2733; white-space: pre }
  line, rect, circle, polygon { fill: none; stroke: #1d2733; stroke-width: 0.18 }
  .paper { fill: #fff; stroke: none }
  .title { font: bold 6px sans-serif }
  .heading { font-weight: bold }
  .note { fill: #55616e }
  .middle { text-anchor: middle }
  .end { text-anchor: end }
  .dashed { stroke-dasharray: 2 1.2 }
  .faint { stroke: #9aa5b1 }
  .steel { fill: #e3e9ef; stroke: none }
  .other-steel { fill: #d0dae4; stroke: none }
  .weld { stroke: #c2410c; stroke-width: 0.6 }
  .hole { fill: #fff; stroke-width: 0.3 }
  .clearance { fill: #f5c542; fill-opacity: 0.4; stroke: none }
  .cut polygon, .cut rect { fill: inherit; stroke-width: inherit }
  .balloon { fill: #6d1a36; stroke: none }
  .number { font: bold 2.6px sans-serif; fill: #fff; text-anchor: middle }
</style>
