fn main() {
	# It rings.
	write("ab	c‮")
	write("􏺀z")
}
