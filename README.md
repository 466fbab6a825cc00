# Big and Little Cores

`biglittle` simulates a drawing tablet's kernel as it places tasks on fast or frugal cores.
