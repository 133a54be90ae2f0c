<?xml version="1.0" encoding="UTF-8"?>
<!-- A café's logo: a steaming cup, in white on a dark disc. -->
<svg xmlns="http://www.w3.org/2000/svg" viewBox="0 0 100 100">
  <style>.line { fill: none; stroke: #fff; stroke-width: 3 }</style>
  <circle cx="50" cy="50" r="50" fill="#3b2314"/>
  <circle class="line" cx="50" cy="50" r="45" style="stroke-width: 1"/>

  <!-- The cup, with a heart cut out of it -->
  <path fill="#fff" fill-rule="evenodd"
        d="M26 46h40v10a20 16 0 0 1-40 0z M46 66l-6.5-7a4 4 0 0 1 6.5-4.5 4 4 0 0 1 6.5 4.5z"/>
  <path class="line" d="M66 50h3a6 6 0 0 1 0 12h-6"/>
  <rect x="25" y="75" width="46" height="4" rx="2" fill="#fff"/>

  <g class="line" transform="translate(46 40)">
    <path d="M-10 0q-4-4 0-8t0-8"/>
    <path d="M0 0q-4-5 0-10t0-10"/>
    <path d="M10 0q-4-4 0-8t0-8"/>
  </g>
</svg>
