<style>
  text { font: 3px sans-serif; fill: #1d2733; white-space: pre }
  line, rect, circle, polygon { fill: none; stroke: #1d2733; stroke-width: 0.18 }
  .paper { fill: #fff; stroke: none }
  .title { font: bold 6px sans-serif }
  .heading { font-weight: bold }
  .note { fill: #55616e }
  .middle { text-anchor: middle }
  .faint { stroke: #9aa5b1 }
  .cut polygon, .cut rect { fill: inherit; stroke-width: inherit }
  .balloon { fill: #6d1a36; stroke: none }
  .number { font: bold 2.6px sans-serif; fill: #fff; text-anchor: middle }
</style>
