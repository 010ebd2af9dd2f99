<style>
@page { size: portrait; margin: 12mm }
body { margin: 0; font: 10pt/5mm Helvetica, Arial, "Liberation Sans", sans-serif; color: #1f2933 }
section { break-inside: avoid }
section + section { break-before: page }
header { display: flex; justify-content: space-between; padding: 0 3.57% }
svg { display: block; width: 100%; height: auto }
@media print { svg { max-height: 245mm } }
@media screen { section { max-width: 1120px; margin: 12mm auto } }
</style>
