<style>
  text { font-family: Helvetica, Arial, sans-serif; font-size: 13px; fill: #27303b }
  .title { font-size: 21px; font-weight: bold }
  .advice { font-size: 15px; font-weight: bold; fill: #13703f }
  .warning { font-size: 15px; font-weight: bold; fill: #b3261e }
  .heading { font-size: 14px; font-weight: bold }
  .tick { font-size: 12px; fill: #566170 }
  .chosen-label { font-size: 12px; font-weight: bold; fill: #13703f }
  .unpaid-label { font-size: 12px; fill: #9c4a3c }
  .unpaid { fill: #fcefec }
  .frame { fill: none; stroke: #aab2bd }
  .grid { stroke: #27303b; stroke-opacity: 0.09 }
  .ideal { fill: none; stroke: #566170; stroke-width: 1.5; stroke-dasharray: 7 4 }
  .target { fill: none; stroke: #13703f; stroke-width: 1.75; stroke-dasharray: 2 3 }
  .model { fill: none; stroke: #e8930c; stroke-width: 2.25 }
  .chosen { fill: none; stroke: #13703f; stroke-width: 1.5 }
  .range { fill: none; stroke: #1b5fae; stroke-width: 1.5 }
  .arrow { fill: none; stroke: #b3261e; stroke-width: 2 }
  .met { fill: #1b5fae; stroke: #1b5fae; stroke-width: 1.5 }
  .missed { fill: #ffffff; stroke: #1b5fae; stroke-width: 1.5 }
</style>
