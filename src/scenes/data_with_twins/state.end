
675229648 17724 39 2 4838
