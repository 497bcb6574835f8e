// The scripts try the other kinds on a real tree, but it takes a privilege to make a device.
test kind_of {
  :char_device  => :device
  :block_device => :device
  :unknown      => none
}
