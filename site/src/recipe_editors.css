.editor { max-width: 58rem }
.editor form { max-width: none }
