.editor { max-width: 58rem }
