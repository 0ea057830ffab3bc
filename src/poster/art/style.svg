<style>
  text { font-family: Rockwell, 'Roboto Slab', 'DejaVu Serif', serif; font-weight: bold }
  .aside { font-style: italic; font-weight: normal }
  .ink { fill: #2a1a17 }
  .red { fill: #c22a25 }
  .cream { fill: #fbefd0 }
  .gold { fill: #f6bd3b }
  .blue { fill: #8fd0ff }
  .chalk { fill: #a9c4c2 }
  .spent { fill: #12353f }
  .card { stroke: #07191f; stroke-width: 2 }
  .guide { stroke: #3d6a72; stroke-width: 2; stroke-dasharray: 2 8 }
  .peg { fill: #c22a25; stroke: #f6bd3b; stroke-width: 2 }
  .rope { stroke: #e3b877; stroke-width: 4 }
  .twist { stroke: #96622c; stroke-width: 4; stroke-dasharray: 2 6 }

  /* Paper gets the last frame. Only an important rule outranks an animation. */
  @media print {
    .switched { opacity: var(--still) !important }
    .moved { transform: var(--still) !important }
    .rocking { transform: none !important }
    .blinking { stroke-dashoffset: 0 !important }
  }
</style>
