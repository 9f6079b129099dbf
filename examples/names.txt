Smith, Jo
Ben
Cy
Write-in
