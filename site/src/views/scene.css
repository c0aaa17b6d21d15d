.plaster { fill: #e6ddcf }
.shade { fill: #000; opacity: 0.09 }

.join, .corner, .sliver, .seam-line, .panel { vector-effect: non-scaling-stroke }
.join { stroke: var(--join); stroke-dasharray: 3 3 }
.corner { stroke-width: 2 }
.corner.inside { stroke: #0009 }
.corner.outside { stroke: #fffc }
.sliver { fill: var(--sliver); stroke: var(--sliver); stroke-width: 2 }
.seam-line { stroke: var(--seam); stroke-width: 3 }

.woodwork { fill: #f7f2e7 }
.panel { fill: #f1eadb; stroke: #cbbfa6 }
.brass { fill: #e6b651 }
.sky { fill: #c9e2ec }
.garden { fill: #a6c7a0 }
.hearth { fill: #2b2522 }
.flame { fill: #dd6b33 }
