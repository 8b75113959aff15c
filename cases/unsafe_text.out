Rewritten program, with 1 fuel check and 1 counter:
  fn main() {
  	$fuel()
  	$count[0] += 1
  	# It rings.
  	write("a�b	c�")
  	write("�z")
  }

Output:
  a�b	c�
The last line is cut short (see --output)

Times that each line ran:
  1 ########## 1 | fn main() {
               2 | 	# It rings.
  1 ########## 3 | 	write("a�b	c�")
  1 ########## 4 | 	write("�z")
               5 | }

Finished, using 1 of 1,000,000 steps.
