.alert { margin-top: 1rem }
