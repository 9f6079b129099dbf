Id,Choice 1,Choice 2,Choice 3,Choice 4
8,Ben,"Smith, Jo",,
9,Cy,overvote,Ben,
10,Cy,,Ben,
11,Write-in,,,Ben
12,overvote,Ben,,
13,,,,
14,,,Ben,
15,Cy,,,
