Id,Choice 1,Choice 2,Choice 3,Choice 4
1,"Smith, Jo",Ben,,
2,"Smith, Jo",overvote,Cy,
3,"Smith, Jo",,,Ben
4,"Smith, Jo",Cy,,
5,undervote,"Smith, Jo",,
6,Ben,Cy,,
7,Ben,,,
