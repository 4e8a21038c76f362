// Reads a JSON list of Markdown texts, and prints the list of their HTML. See markdown.py.
package main

import (
	"encoding/json"
	"os"
	"strings"

	"rsc.io/markdown"
)

func main() {
	var texts []string
	if err := json.NewDecoder(os.Stdin).Decode(&texts); err != nil {
		panic(err)
	}
	for i, text := range texts {
		parser := markdown.Parser{AutoLinkText: true, Table: strings.Contains(text, "|")}
		texts[i] = markdown.ToHTML(parser.Parse(text))
	}
	json.NewEncoder(os.Stdout).Encode(texts)
}
