# Who should chair the library committee?
candidates: Ada, Ben, Cy, Dee, Eli

8: Ada, Ben
6: Ben, Cy, Ada
3: Cy, Eli, Ben
2: Dee, Cy
Eli, Dee, Ben, Ada
Eli
1:
