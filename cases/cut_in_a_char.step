fn main() {
  write("aé€€")
}
