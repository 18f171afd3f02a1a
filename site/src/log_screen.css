.appeal-cell { display: grid; padding-block: .25rem }
