.file-name, h3 { overflow-wrap: anywhere }
.summary { display: grid; gap: .25rem }
h3 { margin: 0; font-size: 1rem }
