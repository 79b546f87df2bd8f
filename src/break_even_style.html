<style>
.break-even line { stroke: #8e3bb5; stroke-width: 4; stroke-dasharray: 9 3 3 3 }
.break-even text { font-weight: bold; fill: #7b2fa0 }
</style>
