.question { overflow-wrap: anywhere }
.question p { margin-top: .6rem }
