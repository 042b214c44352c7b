test size_class {
  8           => 1
  56          => 7
  64          => 8
  88          => 8
  96          => 9
  128         => 10
  0xffff_fff8 => 59
}
