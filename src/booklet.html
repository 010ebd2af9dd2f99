<style>
@page { size: portrait; margin: 12mm }
body { margin: 0; font: 10pt/5mm Helvetica, Arial, "Liberation Sans", sans-serif; color: #1f2933 }
section { break-inside: avoid }
section + section { break-before: page }
header { display: flex; justify-content: space-between; padding: 0 3.57% }
table { width: 92.86%; margin: 4mm auto 0; border-collapse: collapse; line-height: 4.3mm }
th, td { padding: 0 2mm; text-align: left; white-space: nowrap; border-bottom: 1px solid #ddd7c6 }
svg { display: block; width: 100%; height: auto }
@media print { svg { max-height: 245mm } }
@media screen { section { max-width: 1120px; margin: 12mm auto } }
</style>
