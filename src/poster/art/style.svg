<style>
  text { font-family: Rockwell, 'Roboto Slab', 'DejaVu Serif', serif; font-weight: bold }
  .aside { font-style: italic; font-weight: normal }
  .ink { fill: #2a1a17 }
  .red { fill: #c22a25 }
  .cream { fill: #fbefd0 }
  .gold { fill: #f6bd3b }
</style>
